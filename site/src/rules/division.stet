// Where the printer may divide a word, and the pieces that he divides it into.
import ./article { Article, Word }
import ./slips { Slip, is_letter }
import ./syllables

// A cut is the number of letters above the line break.
pub type Part = whole | upper(cut: Size) | lower(cut: Size)

// What one line has of a word.
pub data Piece { word: Word, part: Part = :whole } where can_be_cut(word.text, part)

fn can_be_cut(text: Str, part: Part) -> Bool {
  match part {
    :whole => true
    :upper(cut) | :lower(cut) => cut <= text.size and text.is_boundary(cut)
  }
}

pub fn Piece.text(self) -> Text {
  match @part {
    :whole => @word.text
    :upper(cut) => "{@word.text[..cut]}-"
    :lower(cut) => @word.text[cut..]
  }
}

pub fn Piece.begins_word(self) -> Bool { @part is not :lower(_) }

const least_letters = 6
const least_above = 2
const least_below = 3

// These are README.md's figures, written out so that they check the constants too.
pub spec fn is_fair_cut(word: Word, cut: Int, article: Article) -> Bool {
  0 <= cut <= word.text.size
    and letter_count(word.text.bytes[..cut]) >= 2
    and letter_count(word.text.bytes[cut..]) >= 3
    and letter_count(word.text.bytes) >= 6
    and word.place != article.agreed.size - 1
}

spec fn letter_count(text: [u8]) -> Int { text.count(it => it is 'a'..='z' | 'A'..='Z') }

// The halves show all of the word, and add nothing but the hyphen.
pub proof fn halves_spell_the_word(upper: Piece, lower: Piece, cut: Size) {
  require upper.word == lower.word and upper.part == :upper(cut) and lower.part == :lower(cut)
  claim upper.text().bytes == upper.word.text.bytes[..cut] + ['-']
  claim upper.word.text.bytes[..cut] + lower.text().bytes == upper.word.text.bytes
}

// A word of the printed copy that has lost a letter is divided where the agreed word would be.
// Otherwise a hyphen would vouch for the spelling.
pub fn cuts_in(word: Word, article: Article) -> List<Size> {
  claim every cut in result { is_fair_cut(word, cut, article) }

  if word.place == article.agreed.size - 1 { return [] }
  slip = misprint_in(word, article)
  syllables.breaks_in(article.agreed[word.place])
    .map(cut => if slip is some(:dropped_letter(at)) and at < cut { Size(cut - 1) } else { cut })
    .filter(cut => leaves_enough(word.text, cut))
}

fn misprint_in(word: Word, article: Article) -> Slip? {
  article.alterations.first_where(it => it.place == word.place and it.side == :right)?.slip
}

fn leaves_enough(word: [u8], cut: Size) -> Bool {
  (above, below) = (word[..cut].count(is_letter), word[cut..].count(is_letter))
  above + below >= least_letters and above >= least_above and below >= least_below
}

// Whether the printer's slip in a divided word is in its lower half.
pub fn has_slip_below(word: Word, cut: Size, article: Article) -> Bool {
  match misprint_in(word, article) {
    some(:added_comma | :dropped_comma) => true
    // A letter that was lost right at the cut either began the lower half or ended the upper.
    some(:dropped_letter(at)) =>
      at > cut or (at == cut and syllables.breaks_in(article.agreed[word.place]).has(cut))
    else => false
  }
}
