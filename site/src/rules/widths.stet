// How wide type is, in hundredths of an em.
import ./article { Side }
import ./division { Piece }

pub const em = 100
const typed_letter_width = 60

// These are the widths in Times, rounded up.
pub table printed_letter_width(letter: u8) -> Size {
  ' ' or ',' or '.' or ';' or ':' or 'i' or 'j' or 'l' or 't' => 28
  'f' or 'r' or 'I' or '-'        => 34
  'a' or 'c' or 'e' or 's' or 'z' => 44
  'm' or 'w'                      => 78
  'M' or 'W'                      => 94
  'A'..='Z'                       => 72
  else                            => 50
}

// A piece's width includes one space.
pub fn width(piece: Piece, side: Side) -> Int {
  text = piece.text()
  match side {
    :left => (text.size + 1) * typed_letter_width
    :right =>
      text.bytes.sum(letter => Int(printed_letter_width(letter))) + printed_letter_width(' ')
  }
}

pub fn line_width(line: [Piece], side: Side) -> Int { line.sum(piece => width(piece, side)) }
