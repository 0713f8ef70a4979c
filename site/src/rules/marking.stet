// Judges the player's marks on one article.
import ./article { Alteration, Article, Side, Word }

// The word that the player picked, and the copy that they picked it in.
pub data Mark { side: Side, place: Size, is_repeat: Bool = false }

pub fn mark_on(word: Word, side: Side) -> Mark {
  Mark { side, place: word.place, is_repeat: word.is_repeat }
}

pub data Review { caught: List<Alteration>, missed: List<Alteration>, false_alarms: List<Size> }

// Whether a mark at this place finds the alteration. A deletion leaves nothing to mark, so the
// word on either side will do. A doubled word counts as one, since the other copy lacks it.
pub fn is_found_from(alteration: Alteration, place: Int) -> Bool {
  match alteration.slip {
    :swapped_digits(_) => place == alteration.place
    :added_comma | :dropped_comma => place == alteration.place or place == alteration.place + 1
    :doubled_word | :dropped_letter(_) | :dropped_word => (place - alteration.place).abs() <= 1
  }
}

// Only the place of a mark is judged, and never the copy that it's in.
fn marked_places(marks: [Mark]) -> List<Size> { marks.map(mark => mark.place) }

fn is_caught(alteration: Alteration, marked: [Size]) -> Bool {
  marked.any(place => is_found_from(alteration, place))
}

fn is_innocent(article: Article, place: Size) -> Bool {
  not article.alterations.any(it => is_found_from(it, place))
}

// Several marks on one alteration, or on one innocent word, count once.
pub fn review(article: Article, marks: [Mark]) -> Review {
  claim is_permutation(result.caught + result.missed, article.alterations)

  // The player is never blamed for a word that they left alone, or one where the copies differ.
  claim every place in result.false_alarms {
    marks.any(mark => mark.place == place)
      and place < article.agreed.size
      and article.reading(:left, place) == article.reading(:right, place)
  }

  // Nothing is caught without a mark on it or beside it.
  claim every alteration in result.caught {
    marks.any(mark => (mark.place - alteration.place).abs() <= 1)
  }

  marked = marked_places(marks)
  places: List<Size> = List.filled_by(article.agreed.size, place => place)
  Review {
    caught: article.alterations.filter(it => is_caught(it, marked)),
    missed: article.alterations.filter(it => not is_caught(it, marked)),
    false_alarms: places.filter(place => marked.has(place) and is_innocent(article, place)),
  }
}

// Moving any of the marks to the same place in the other copy changes nothing.
pub proof fn either_copy_earns_the_same(article: Article, marks: [Mark], moved: [Mark]) {
  require marks.size == moved.size
  require every i in 0..marks.size { marks[i].place == moved[i].place }
  claim review(article, marks) == review(article, moved)

  // A review sees nothing of the marks but this list.
  prove marked_places(marks) == marked_places(moved)
}

// These are the words from which the brief says that an alteration can be marked.
spec fn is_on_or_beside(mark: Mark, alteration: Alteration) -> Bool {
  mark.place == alteration.place or match alteration.slip {
    :dropped_comma => mark.place == alteration.place + 1
    :dropped_letter(_) | :dropped_word => (mark.place - alteration.place).abs() == 1
    else => false
  }
}

pub proof fn a_fair_mark_is_credited(
  article: Article,
  marks: [Mark],
  alteration: Alteration,
  mark: Mark,
) {
  require article.alterations.has(alteration) and marks.has(mark)
  require is_on_or_beside(mark, alteration)
  claim review(article, marks).caught.has(alteration)
  claim not review(article, marks).missed.has(alteration)
  claim not review(article, marks).false_alarms.has(mark.place)
}

pub proof fn one_mark_catches_one_at_most(article: Article, mark: Mark) {
  claim every a in review(article, [mark]).caught {
    every b in review(article, [mark]).caught { a == b }
  }
}
