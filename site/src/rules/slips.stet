// The mistakes that a typist can make in one word. A word includes its punctuation.
import json { Json }

pub table Kind   | label: Str {
  comma          | "Changed commas"
  doubled_word   | "Doubled words"
  swapped_digits | "Swapped digits"
  dropped_letter | "Dropped letters"
  dropped_word   | "Dropped words"
}

pub Kind is Json

// `at` is the position in the word of the letter that goes, or of the first of the two digits.
pub type Slip =
  | added_comma
  | dropped_comma
  | doubled_word
  | swapped_digits(at: Size)
  | dropped_letter(at: Size)
  | dropped_word

pub fn Slip.kind(self) -> Kind {
  match self {
    :added_comma | :dropped_comma => :comma
    :doubled_word => :doubled_word
    :swapped_digits(_) => :swapped_digits
    :dropped_letter(_) => :dropped_letter
    :dropped_word => :dropped_word
  }
}

pub fn is_letter(byte: u8) -> Bool { byte is 'a'..='z' | 'A'..='Z' }

fn is_unpunctuated(word: Str) -> Bool { word.size > 0 and is_letter(word[word.size - 1]) }

// Whether this slip can be made in the word, and would change it.
pub fn Slip.fits(self, word: Str) -> Bool {
  match self {
    :added_comma | :doubled_word | :dropped_word => is_unpunctuated(word)
    :dropped_comma => word.size > 1 and word[word.size - 1] == ','
    :swapped_digits(at) =>
      at + 1 < word.size and can_swap(word[at], word[at + 1], is_first: at == 0)
    // A word keeps its first and last letters, which is what makes the loss hard to see.
    :dropped_letter(at) =>
      0 < at < word.size - 1 and is_letter(word[at]) and is_letter(word[at + 1])
  }
}

// Swapping equal digits would change nothing, and a leading zero would give the slip away.
fn can_swap(first: u8, second: u8, is_first: Bool = false) -> Bool {
  first.is_digit() and second.is_digit() and first != second and not (is_first and second == '0')
}

// What each slip's name means. This shares nothing with `fits` and `apply`, which it checks.
pub spec fn Slip.turns(self, word: Str, typed: [Text]) -> Bool {
  match self {
    :added_comma => typed.size == 1 and is_with_comma(typed[0], word)
    :dropped_comma => typed.size == 1 and is_with_comma(word, typed[0])
    :doubled_word => typed.size == 2 and typed[0] == word and typed[1] == word
    :swapped_digits(at) => typed.size == 1 and has_digits_swapped(typed[0], word, at)
    :dropped_letter(at) => typed.size == 1 and lacks_letter(typed[0], word, at)
    :dropped_word => typed.is_empty()
  }
}

spec fn is_with_comma(longer: [u8], shorter: [u8]) -> Bool {
  shorter.size > 0 and longer == shorter + [',']
}

spec fn has_digits_swapped(typed: [u8], word: [u8], at: Int) -> Bool {
  at + 1 < word.size
    and word[at] is '0'..='9'
    and word[at + 1] is '0'..='9'
    and typed == word.with_item_at(at, word[at + 1]).with_item_at(at + 1, word[at])
}

spec fn lacks_letter(typed: [u8], word: [u8], at: Int) -> Bool {
  0 < at < word.size - 1 and word[at] is 'a'..='z' | 'A'..='Z' and typed == word.without(at)
}

// The words that the typist puts down in place of this one.
pub fn Slip.apply(self, word: Str) -> List<Text> {
  proved require @fits(word)
  claim @turns(word, result)

  // No slip leaves the word as it was.
  claim result.size != 1 or result[0] != word

  match self {
    :added_comma => ["{word},"]
    :dropped_comma => [word[..word.size - 1]]
    :doubled_word => [word, word]
    :swapped_digits(at) => [word[..at] + word[at + 1..at + 2] + word[at..at + 1] + word[at + 2..]]
    :dropped_letter(at) => [word[..at] + word[at + 1..]]
    :dropped_word => []
  }
}

// Every slip of one kind that can be made in the word.
pub fn Kind.slips_in(self, word: Str) -> List<Slip> {
  claim every slip: Slip {
    result.has(slip) == (slip.kind() == self and slip.fits(word))
  }

  slips: List<Slip> = match self {
    :comma => [:added_comma, :dropped_comma]
    :doubled_word => [:doubled_word]
    :swapped_digits => List.filled_by(word.size, at => Slip.swapped_digits(at))
    :dropped_letter => List.filled_by(word.size, at => Slip.dropped_letter(at))
    :dropped_word => [:dropped_word]
  }

  slips.filter(slip => slip.fits(word))
}

const punctuation = ascii_set(",.")

pub fn bare(word: Str) -> Str { word.trim_end_chars(punctuation) }

// No copy may show one of these. A save that holds one is dropped, so a new entry can cost a save.
const barred_words: List<Text> = ["cunt", "cunts", "cunted", "hore"]

pub fn is_barred(word: Str) -> Bool { barred_words.has(bare(word).lower_ascii()) }

// What the typist made of the word, without its punctuation.
pub fn Slip.misprint(self, word: Str) -> Text {
  if @fits(word) { bare(@apply(word).join(" ")) } else { panic("the slip doesn't fit the word") }
}

pub fn Slip.describe(self, word: Str) -> Text {
  match self {
    :added_comma => "A comma crept in after “{word}”"
    :dropped_comma => "The comma after “{bare(word)}” fell out"
    :doubled_word => "“{word}” was typed twice"
    :swapped_digits(_) => "{bare(word)} became {@misprint(word)}"
    :dropped_letter(_) => "“{bare(word)}” became “{@misprint(word)}”"
    :dropped_word => "“{word}” was left out"
  }
}
