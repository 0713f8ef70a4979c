// Judges the player's marks on one article.
import ./article { Alteration, Article, Side, Word }
import ./line_breaks
import ./typeset { Paper }

// The word that the player picked, and the copy that they picked it in.
pub data Mark { side: Side, place: Size, is_repeat: Bool = false }

pub fn mark_on(word: Word, side: Side) -> Mark {
  Mark { side, place: word.place, is_repeat: word.is_repeat }
}

pub data Review { caught: List<Alteration>, missed: List<Alteration>, false_alarms: List<Size> }

// Whether a mark at this place finds the alteration. A deletion leaves nothing to mark, so the
// word on either side will do. A doubled word counts as one, since the other copy lacks it.
pub fn is_found_from(alteration: Alteration, place: Int) -> Bool {
  match alteration.slip {
    :swapped_digits(_) => place == alteration.place
    :added_comma | :dropped_comma => place == alteration.place or place == alteration.place + 1
    :doubled_word | :dropped_letter(_) | :dropped_word => (place - alteration.place).abs() <= 1
  }
}

// Only the place of a mark is judged, and never the copy that it's in.
fn marked_places(marks: [Mark]) -> List<Size> { marks.map(mark => mark.place) }

fn is_caught(alteration: Alteration, marked: [Size]) -> Bool {
  marked.any(place => is_found_from(alteration, place))
}

fn is_innocent(article: Article, place: Size) -> Bool {
  not article.alterations.any(it => is_found_from(it, place))
}

// These are all the words from which README.md says that an alteration can be marked. It's kept
// apart from `is_found_from`, which it checks.
pub spec fn is_on_or_beside(mark: Mark, alteration: Alteration) -> Bool {
  mark.place == alteration.place or match alteration.slip.kind() {
    :comma => mark.place == alteration.place + 1
    :dropped_letter | :dropped_word | :doubled_word => (mark.place - alteration.place).abs() == 1
    :swapped_digits => false
  }
}

// Several marks on one alteration, or on one innocent word, count once.
pub fn review(article: Article, marks: [Mark]) -> Review {
  claim is_permutation(result.caught + result.missed, article.alterations)
  claim every alteration in article.alterations {
    result.caught.has(alteration) == marks.any(mark => is_on_or_beside(mark, alteration))
      and result.missed.has(alteration) != result.caught.has(alteration)
  }

  // Every other mark on a word is a false alarm, which is listed once.
  claim every mark in marks {
    result.false_alarms.has(mark.place)
      == (mark.place < article.agreed.size
        and not article.alterations.any(it => is_on_or_beside(mark, it)))
  }

  claim every i, a in result.false_alarms {
    every j, b in result.false_alarms {
      if i < j { a < b }
    }
  }

  // The player is never blamed for a word that they left alone, or one where the copies differ.
  claim every place in result.false_alarms {
    marks.any(mark => mark.place == place)
      and place < article.agreed.size
      and article.reading(:left, place) == article.reading(:right, place)
  }

  // Nothing is caught without a mark on it or beside it.
  claim every alteration in result.caught {
    marks.any(mark => (mark.place - alteration.place).abs() <= 1)
  }

  marked = marked_places(marks)
  places: List<Size> = List.filled_by(article.agreed.size, place => place)
  Review {
    caught: article.alterations.filter(it => is_caught(it, marked)),
    missed: article.alterations.filter(it => not is_caught(it, marked)),
    false_alarms: places.filter(place => marked.has(place) and is_innocent(article, place)),
  }
}

// Moving any of the marks to the same place in the other copy changes nothing.
pub proof fn either_copy_earns_the_same(article: Article, marks: [Mark], moved: [Mark]) {
  require marks.size == moved.size
  require every i in 0..marks.size { marks[i].place == moved[i].place }
  claim review(article, marks) == review(article, moved)

  // A review sees nothing of the marks but this list.
  prove marked_places(marks) == marked_places(moved)
}

pub proof fn one_mark_catches_one_at_most(article: Article, mark: Mark) {
  claim every a in review(article, [mark]).caught {
    every b in review(article, [mark]).caught { a == b }
  }
}

// The rest are worded as the player sees it, by the words on the lines of either copy.
fn shown(paper: Paper, article: Article, side: Side) -> List<Word> {
  paper.lines(article, side).flat_map(line_breaks.words_on)
}

fn catches(article: Article, side: Side, word: Word, alteration: Alteration) -> Bool {
  judged = review(article, [mark_on(word, side)])
  judged.caught.has(alteration) and judged.false_alarms.is_empty()
}

// Each copy shows a word on each side of an alteration. Both will do for a deletion or a doubled
// word, the one after will do for a comma, and neither will do for swapped digits.
pub proof fn a_deletion_is_marked_from_either_side(
  paper: Paper,
  article: Article,
  side: Side,
  alteration: Alteration,
) {
  require article.alterations.has(alteration)

  spec kind = alteration.slip.kind()
  claim if shown(paper, article, side) returns words {
    words.last_where(it => it.place < alteration.place) is some(before)
      and catches(article, side, before, alteration) == (kind != :comma and kind != :swapped_digits)
      and words.first_where(it => it.place > alteration.place) is some(after)
      and catches(article, side, after, alteration) == (kind != :swapped_digits)
  }

  // Alterations are far enough apart that both neighbors stand as they were agreed.
  spec place = alteration.place
  spec previous = Word { text: article.agreed[place - 1], place: place - 1 }
  spec next = Word { text: article.agreed[place + 1], place: place + 1 }
  prove article.has_word(side, previous) and article.has_word(side, next)
  if shown(paper, article, side) returns words {
    prove words.has(previous) and words.has(next)
    prove words.last_where(it => it.place < place) is some(before) and before.place == place - 1
    prove words.first_where(it => it.place > place) is some(after) and after.place == place + 1

    // From there, only the reach of the slip matters.
    prove every word in words {
      catches(article, side, word, alteration) == is_on_or_beside(mark_on(word, side), alteration)
    }
  }
}

// A word that's seen to differ from the other copy is never a false alarm.
pub proof fn a_word_that_differs_is_a_catch(
  paper: Paper,
  article: Article,
  side: Side,
  other: Side,
  word: Word,
) {
  require shown(paper, article, side).has(word) and not shown(paper, article, other).has(word)
  claim any alteration in article.alterations { catches(article, side, word, alteration) }

  prove article.has_word(side, word) and not article.has_word(other, word)
  prove article.alterations.any(it => it.place == word.place)

  if article.alterations.first_where(it => it.place == word.place) is some(alteration) {
    prove catches(article, side, word, alteration)
  }
}
