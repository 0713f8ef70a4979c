import random
import ./clauses
import ./drafting

test "a word is found whatever its capitals and punctuation" {
  expect breaks_in("passenger,") == [3, 6] and breaks_in("Passengers") == [3, 6]
  expect breaks_in("Harbormaster.") == [3, 6, 9] and breaks_in("described") == [2]
  expect breaks_in(each("crowns", "knighthood", "1742", ",", "")).is_empty()
}

// A hundred draws bring up every name, day, fish and mood.
test "the dictionary has just the long words that clauses can hold" {
  var rng = random.new(1), long_words = Set<Text>()
  for _ in 0..100 {
    terms = drafting.draw_terms(edit rng)
    for clause in clauses.stock {
      for word in terms.fill(clause.text).words() {
        if slips.bare(word).size >= 6 { long_words.add(slips.bare(word).lower_ascii()) }
      }
    }
  }

  expect long_words.keys().sorted() == breaks_by_word.keys()
}

test "every syllable has a vowel" {
  for entry in entries.words() {
    for syllable in entry.split('-') { expect syllable.bytes.any(it => "aeiouy".has(it)) }
  }
}
