// One article of a treaty: the words that were agreed, and the alterations that the typists made.
// Both copies are worked out from those two lists, so they can't differ in any other way.
import json { Json }
import ./slips { Slip }

pub table Side | delegation: Str {
  left         | "Upper Bleat"
  right        | "Lower Herring"
}

// A place is the position of a word in the agreed text, and means the same in both copies.
pub data Alteration { place: Size, side: Side, slip: Slip }

// A word as it stands in one copy. The second half of a doubled word is a repeat.
pub data Word { text: Text, place: Size, is_repeat: Bool = false }

// Alterations are this far apart, so that they can't cancel out, and no word is next to two.
pub const spacing = 3

pub type Article { pub readonly agreed: List<Text>, pub readonly alterations: List<Alteration> }
  // allow(slow-guard): Each of a few alterations makes two words at most.
  claim every alteration in @alterations { suits(alteration, @agreed) }
  // allow(slow-guard): An article has four alterations at most, and only the game saves one.
  claim every i, a in @alterations {
    every j, b in @alterations { i == j or are_apart(a, b) }
  }

pub Article is Json

// An altered word has a word on each side, from which a deletion can be marked. Neither is the
// same as it, or nobody could tell which of the two had been doubled or dropped. What the typist
// makes of it isn't a barred word.
fn suits(alteration: Alteration, agreed: [Text]) -> Bool {
  place = alteration.place
  0 < place < agreed.size - 1
    and alteration.slip.fits(agreed[place])
    and not alteration.slip.apply(agreed[place]).any(it => slips.is_barred(it))
    and agreed[place] != agreed[place - 1]
    and agreed[place] != agreed[place + 1]
}

fn are_apart(a: Alteration, b: Alteration) -> Bool { (a.place - b.place).abs() >= spacing }

pub fn Article.new(text: Str) -> Article {
  // The words are all that's kept, and not the spaces or line breaks between them.
  claim result.agreed == text.word_list() and result.alterations.is_empty()

  Article { agreed: text.words().list().map(word => Text(word)), alterations: [] }
}

// Records the alteration, or returns false if it can't be made here.
pub fn Article.alter(edit self, alteration: Alteration) -> Bool {
  claim @agreed == old @agreed
  claim @alterations == if result { old @alterations + [alteration] } else { old @alterations }

  if not suits(alteration, @agreed) { return false }
  if not @alterations.all(other => are_apart(other, alteration)) { return false }
  @alterations.push(alteration)
  true
}

// What one copy has at a place: usually the agreed word, but perhaps another, two or none.
pub fn Article.reading(self, side: Side, place: Size) -> List<Text> {
  require place < @agreed.size
  claim every it in @alterations {
    if it.place == place and it.side == side { it.slip.turns(@agreed[place], result) }
  }

  claim if not @alterations.any(it => it.place == place and it.side == side) {
    result == [@agreed[place]]
  }

  word = @agreed[place]
  found = @alterations.first_where(it => it.place == place and it.side == side)
  if found is some(alteration) { alteration.slip.apply(word) } else { [word] }
}

// The text of one copy, from a place to the end.
pub spec fn Article.text_from(self, side: Side, place: Int) -> [Text] {
  if not (0 <= place < @agreed.size) { return [] }
  @reading(side, place) + @text_from(side, place + 1)
}

pub spec fn Article.has_word(self, side: Side, word: Word) -> Bool {
  word.place < @agreed.size and @reading(side, word.place).get(Int(word.is_repeat)) == word.text
}

pub spec fn comes_before(a: Word, b: Word) -> Bool {
  a.place < b.place or (a.place == b.place and not a.is_repeat and b.is_repeat)
}

// The words of one copy, in order.
pub fn Article.words(self, side: Side) -> List<Word> {
  claim result.map(word => word.text) == @text_from(side, 0)

  // Marks are judged by place, so each word carries the place that it's a reading of.
  claim every word in result { @has_word(side, word) }
  claim every word: Word {
    if @has_word(side, word) { result.has(word) }
  }

  claim every i, a in result {
    every j, b in result {
      if i < j { comes_before(a, b) }
    }
  }

  var words = List<Word>()
  for place in 0..@agreed.size {
    invariant words.map(word => word.text) + @text_from(side, place) == @text_from(side, 0)
    invariant every word in words { word.place < place and @has_word(side, word) }
    invariant every word: Word {
      if word.place < place and @has_word(side, word) { words.has(word) }
    }

    invariant every i, a in words {
      every j, b in words {
        if i < j { comes_before(a, b) }
      }
    }

    spec earlier = words.map(word => word.text)
    for i, text in @reading(side, place) { words.push(Word { text, place, is_repeat: i > 0 }) }

    // Without these steps, the first invariant takes a long search.
    prove words.map(word => word.text) == earlier + @reading(side, place)
    prove @text_from(side, place) == @reading(side, place) + @text_from(side, place + 1)
  }

  words
}

pub proof fn copies_differ_just_where_recorded(article: Article, place: Size) {
  require place < article.agreed.size
  claim (article.reading(:left, place) != article.reading(:right, place))
    == article.alterations.any(it => it.place == place)
}

// However an article was dealt or saved, a barred word can only come from the agreed text.
pub proof fn no_typist_makes_a_barred_word(article: Article, side: Side) {
  claim every word in article.words(side) {
    if slips.is_barred(word.text) { word.text == article.agreed[word.place] }
  }
}

// No two alterations can hide each other, so the copies read alike only if there are none.
pub proof fn copies_agree_just_if_unaltered(article: Article, from: Size) {
  claim (article.text_from(:left, from) == article.text_from(:right, from))
    == article.alterations.all(it => it.place < from)
  decreases article.agreed.size - from

  // By induction, going back from the end of the article.
  if from < article.agreed.size { copies_agree_just_if_unaltered(article, from + 1) }
}
