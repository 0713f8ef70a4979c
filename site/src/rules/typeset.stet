// Breaks a copy into lines. The page draws these lines and never lets the browser wrap them, so
// the game knows where on its line each word was seen.
import json { Json }
import ./article { Article, Side, Word }

// The width of a line in each copy, in ems. The left is typewritten and the right is printed.
pub table Paper | typed_ems: Int | printed_ems: Int {
  wide          | 26             | 24
  narrow        | 20             | 20
}

pub fn Paper.ems(self, side: Side) -> Int {
  if side == :left { @typed_ems } else { @printed_ems }
}

// The thirds of a line.
pub table Zone | label: Str | phrase: Str {
  start        | "Start"    | "at the start"
  middle       | "Middle"   | "in the middle"
  end          | "End"      | "at the end"
}

pub Zone is Json

pub type Line = List<Word>

// Widths are in hundredths of an em.
const em = 100
const typed_letter_width = 60

// These are the widths in Times, rounded up.
table printed_letter_width(letter: u8) -> Size {
  ' ' or ',' or '.' or ';' or ':' or 'i' or 'j' or 'l' or 't' => 28
  'f' or 'r' or 'I' or '-'        => 34
  'a' or 'c' or 'e' or 's' or 'z' => 44
  'm' or 'w'                      => 78
  'M' or 'W'                      => 94
  'A'..='Z'                       => 72
  else                            => 50
}

// A word's width includes one space.
fn width(word: Word, side: Side) -> Int {
  match side {
    :left => (word.text.size + 1) * typed_letter_width
    :right =>
      word.text.bytes.sum(letter => Int(printed_letter_width(letter))) + printed_letter_width(' ')
  }
}

fn line_width(words: [Word], side: Side) -> Int { words.sum(word => width(word, side)) }

// Fills each line with as many words as fit, but breaks earlier if the next line would begin
// at one of the `avoided` places.
fn break_lines(words: [Word], side: Side, ems: Int, avoided: [Size]) -> List<Line> {
  // Whatever the width, no word is lost, repeated, moved or changed.
  claim result.flat_map(it => it) == words
  claim keeps_clear(result, avoided)

  var lines = List<Line>(), start = 0
  for at in 0..words.size {
    invariant if lines.last() is some(last) {
      start < words.size and (last.size == 1 or not avoided.has(words[start].place))
    }

    if at > start and line_width(words[start..=at], side) > ems * em {
      var end = at
      while end > start + 1 and avoided.has(words[end].place) { end -= 1 }
      lines.push(words[start..end].list())
      start = end
    }
  }

  if start < words.size { lines.push(words[start..].list()) }
  lines
}

// No line is empty, and none but the first begins at an avoided place. The exception is a line
// after one that has a single word, which can't be broken any earlier.
spec fn keeps_clear(lines: [Line], avoided: [Size]) -> Bool {
  every i, line in lines {
    line.size > 0 and (i == 0 or lines[i - 1].size == 1 or not avoided.has(line[0].place))
  }
}

// The printer keeps clear of the typist's breaks, so the copies can't be matched by their shape.
pub fn Paper.lines(self, article: Article, side: Side) -> List<Line> {
  claim result.flat_map(it => it).map(word => word.text) == article.text_from(side, 0)

  // The words keep their places too, wherever the lines break.
  claim result.flat_map(it => it) == article.words(side)

  typed = break_lines(article.words(:left), :left, @typed_ems, [])
  if side == :left { return typed }
  typed_starts = typed.filter_map(line => line.first()?.place)
  break_lines(article.words(:right), :right, @printed_ems, typed_starts)
}

pub proof fn copies_break_at_different_words(paper: Paper, article: Article) {
  spec printed = paper.lines(article, :right)
  claim every typed in paper.lines(article, :left) {
    every i in 1..printed.size {
      printed[i][0].place != typed[0].place or printed[i - 1].size == 1
    }
  }
}

// Whether a printed line can be justified without ugly gaps.
pub fn Paper.is_nearly_full(self, line: [Word]) -> Bool {
  line_width(line, :right) * 100 >= @printed_ems * em * 78
}

// Where a place falls on its line, in one copy. A dropped word is where the next word now stands.
pub fn Paper.zone(self, article: Article, side: Side, place: Size) -> Zone {
  for line in @lines(article, side) {
    if line.find_where(word => word.place >= place) is some(at) { return zone_of(line, at, side) }
  }

  panic("the place is past the end of the article")
}

// A word belongs to the third of its line that its middle is in.
fn zone_of(line: [Word], at: Size, side: Side) -> Zone {
  if at == 0 { return :start }
  if at == line.size - 1 { return :end }

  middle = line_width(line[..at], side) + width(line[at], side) / 2
  match 3 * middle / line_width(line, side) {
    0 => :start
    1 => :middle
    else => :end
  }
}
