fn misprints(kind: Kind, word: Str) -> List<Text> {
  kind.slips_in(word).map(slip => slip.apply(word).join(" "))
}

test "a comma is added to a bare word, or dropped from one that has it" {
  expect misprints(:comma, "goats") == ["goats,"]
  expect misprints(:comma, "goats,") == ["goats"]
  expect misprints(:comma, "goats.").is_empty()
}

test "only a word without punctuation is doubled or dropped" {
  expect misprints(:doubled_word, "the") == ["the the"]
  expect misprints(:dropped_word, "not") == [""]
  expect misprints(:doubled_word, "goats,").is_empty()
  expect misprints(:dropped_word, "goats,").is_empty()
}

test "swapped digits make a different number, with no leading zero" {
  expect misprints(:swapped_digits, "1742,") == ["7142,", "1472,", "1724,"]
  expect misprints(:swapped_digits, "405") == ["450"]
  expect misprints(:swapped_digits, "77").is_empty()
  expect misprints(:swapped_digits, "goat").is_empty()
}

test "a letter is dropped from the inside of a word" {
  expect misprints(:dropped_letter, "coast,") == ["cast,", "cost,", "coat,"]
  expect misprints(:dropped_letter, "of").is_empty()
  expect misprints(:dropped_letter, "1742").is_empty()
}

test "a word is barred whatever its capitals and punctuation, but not for being inside another" {
  expect is_barred(each("hore", "Hore", "hore,", "hore."))
  expect not is_barred(each("shore", "horse", "hose", ""))
}

test "whatever the word, a slip changes it and is of the kind asked for" (kind: Kind, word: Text) {
  for slip in kind.slips_in(word) {
    expect slip.kind() == kind
    expect slip.apply(word).join(" ") != word
  }
}

test "a slip is described without the word's punctuation" {
  expect Slip.swapped_digits(2).describe("1742.") == "1742 became 1724"
  expect Slip.dropped_letter(2).describe("coast,") == "“coast” became “cost”"
  expect Slip.dropped_comma.describe("goats,") == "The comma after “goats” fell out"
  expect Slip.added_comma.describe("goats") == "A comma crept in after “goats”"
  expect Slip.doubled_word.describe("the") == "“the” was typed twice"
  expect Slip.dropped_word.describe("not") == "“not” was left out"
}
