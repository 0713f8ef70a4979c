// Breaks a copy into lines. The page draws these lines and never lets the browser wrap them, so
// the game knows where on its line each word was seen.
import json { Json }
import ./article { Article, Side, Word }
import ./division { Piece }

// The width of a line in each copy, in ems. The left is typewritten and the right is printed.
// Nothing is dealt on the undivided papers, which keep the lines of what was saved before the
// printer divided words.
pub table Paper    | typed_ems: Int | printed_ems: Int | divides_words: Bool {
  wide             | 26             | 24               | true
  narrow           | 20             | 20               | true
  undivided_wide   | 26             | 24               | false
  undivided_narrow | 20             | 20               | false
}

// The undivided papers came first, so saves know them by the plain names.
pub Paper is Json {
  wide as "new_wide"
  narrow as "new_narrow"
  undivided_wide as "wide"
  undivided_narrow as "narrow"
}

pub fn Paper.ems(self, side: Side) -> Int {
  if side == :left { @typed_ems } else { @printed_ems }
}

// The thirds of a line.
pub table Zone | label: Str | phrase: Str {
  start        | "Start"    | "at the start"
  middle       | "Middle"   | "in the middle"
  end          | "End"      | "at the end"
}

pub Zone is Json

pub type Line = List<Piece>

// Widths are in hundredths of an em.
const em = 100
const typed_letter_width = 60

// These are the widths in Times, rounded up.
table printed_letter_width(letter: u8) -> Size {
  ' ' or ',' or '.' or ';' or ':' or 'i' or 'j' or 'l' or 't' => 28
  'f' or 'r' or 'I' or '-'        => 34
  'a' or 'c' or 'e' or 's' or 'z' => 44
  'm' or 'w'                      => 78
  'M' or 'W'                      => 94
  'A'..='Z'                       => 72
  else                            => 50
}

// A piece's width includes one space.
fn width(piece: Piece, side: Side) -> Int {
  text = piece.text()
  match side {
    :left => (text.size + 1) * typed_letter_width
    :right =>
      text.bytes.sum(letter => Int(printed_letter_width(letter))) + printed_letter_width(' ')
  }
}

fn line_width(line: [Piece], side: Side) -> Int { line.sum(piece => width(piece, side)) }

// The words that begin on a line.
pub fn words_on(line: [Piece]) -> List<Word> {
  line.filter(it => it.begins_word()).map(it => it.word)
}

// Fills each line with as many words as fit, and as much of the next as `cuts_in` allows. A line
// that ends on a whole word breaks earlier if the next would begin at one of the `avoided` places.
fn break_lines(
  words: [Word],
  side: Side,
  ems: Int,
  avoided: [Size],
  cuts_in: fn(Word) -> List<Size>,
) -> List<Line> {
  // Whatever the width, no word is lost, repeated, moved or changed.
  claim result.flat_map(words_on) == words
  claim keeps_clear(result, avoided)
  claim halves_pair_up(result)
  claim every line in result { fits(line, side, ems) }
  claim every line in result {
    every it in line {
      if it.part is :upper(cut) { cuts_in(it.word).has(cut) }
    }
  }

  var pieces = words.map(word => Piece { word }), lines = List<Line>(), start = 0
  while start < words.size {
    invariant 0 <= start <= words.size and pieces.size == words.size
    invariant every i in start..words.size {
      pieces[i].word == words[i]
        and (pieces[i].part == :whole or i == start and pieces[i].part is :lower(_))
    }

    invariant lines.flat_map(words_on)
      == words[..start + Int(start < words.size and not pieces[start].begins_word())]
    invariant are_chained(lines) and every line in lines { fits(line, side, ems) }
    invariant if lines.last() is some(last) {
      last.size > 0
        and if start < words.size {
          are_joined(last[last.size - 1], pieces[start])
            and (last.size == 1
              or pieces[start].part is :lower(_)
              or not avoided.has(words[start].place))
        } else {
          last[last.size - 1].part is not :upper(_)
        }
    } else {
      start == words.size or pieces[start].part == :whole
    }

    var end = start + 1, room = ems * em - width(pieces[start], side)
    while end < words.size and width(pieces[end], side) <= room {
      invariant start < end <= words.size
        and room == ems * em - pieces[start..end].sum(it => width(it, side))
      invariant end == start + 1 or room >= 0

      room -= width(pieces[end], side)
      end += 1
    }

    spec begun = start + Int(not pieces[start].begins_word())
    if words.get(end) is some(word)
        and last_that_fits(cuts_in(word), word, side, room) is some(cut) {
      proof words_on_a_run(pieces, words, start, end)
      prove words_on(pieces[start..end] + [Piece { word, part: :upper(cut) }]) == words[begun..=end]
      lines.push(pieces[start..end] + [Piece { word, part: :upper(cut) }])
      pieces[end] = Piece { word, part: :lower(cut) }
    } else {
      while start + 1 < end < words.size and avoided.has(words[end].place) {
        invariant start < end <= words.size and fits(pieces[start..end], side, ems)

        prove width(pieces[end - 1], side) >= 0
        prove pieces[start..end] == pieces[start..end - 1] + [pieces[end - 1]]
        end -= 1
      }

      proof words_on_a_run(pieces, words, start, end)
      lines.push(pieces[start..end].list())
    }

    start = end
  }

  lines
}

// By induction on the run's length.
proof fn words_on_a_run(pieces: [Piece], words: [Word], start: Size, end: Size) {
  require start < end <= words.size == pieces.size
  require every i in start..end {
    pieces[i].word == words[i] and (i == start or pieces[i].begins_word())
  }

  claim words_on(pieces[start..end]) == words[start + Int(not pieces[start].begins_word())..end]
  decreases end

  if end > start + 1 { words_on_a_run(pieces, words, start, end - 1) }
}

fn last_that_fits(cuts: [Size], word: Word, side: Side, room: Int) -> Size? {
  cuts.filter(cut => width(Piece { word, part: :upper(cut) }, side) <= room).max()
}

// No line is empty, and none but the first begins with the start of a word at an avoided place. The
// exception is a line after one that has a single word, which can't be broken any earlier.
spec fn keeps_clear(lines: [Line], avoided: [Size]) -> Bool {
  every i, line in lines {
    line.size > 0
      and (i == 0
        or lines[i - 1].size == 1
        or line[0].part is :lower(_)
        or not avoided.has(line[0].word.place))
  }
}

// A line that's a single word, or the rest of one, can't be broken any earlier.
spec fn fits(line: [Piece], side: Side, ems: Int) -> Bool {
  line.size == 1 or line.sum(it => width(it, side)) <= 100 * ems
}

// An upper half ends its line, and the lower half of the same word, at the same cut, begins the
// next. There are no other halves.
spec fn halves_pair_up(lines: [Line]) -> Bool {
  are_chained(lines) and (lines.is_empty() or ending(lines[lines.size - 1]).part is not :upper(_))
}

// The same, but that the last line may still be waiting for its lower half.
spec fn are_chained(lines: [Line]) -> Bool {
  every i, line in lines {
    has_halves_just_at_ends(line)
      and if i == 0 { line[0].part == :whole } else { are_joined(ending(lines[i - 1]), line[0]) }
  }
}

spec fn has_halves_just_at_ends(line: [Piece]) -> Bool {
  line.size > 0 and every at, it in line {
    (it.part is not :upper(_) or at == line.size - 1) and (it.part is not :lower(_) or at == 0)
  }
}

spec fn ending(line: [Piece]) -> Piece { line[line.size - 1] }

spec fn are_joined(last: Piece, next: Piece) -> Bool {
  if last.part is :upper(cut) {
    next.word == last.word and next.part == :lower(cut)
  } else {
    next.part == :whole
  }
}

// The printer keeps clear of the typist's breaks, so the copies can't be matched by their shape.
pub fn Paper.lines(self, article: Article, side: Side) -> List<Line> {
  claim result.flat_map(words_on).map(word => word.text) == article.text_from(side, 0)

  // The words keep their places too, wherever the lines break.
  claim result.flat_map(words_on) == article.words(side)

  typed = break_lines(article.words(:left), :left, @typed_ems, [], _ => [])
  if side == :left { return typed }
  typed_starts = typed.filter_map(line => line.first()?.word.place)
  break_lines(article.words(:right), :right, @printed_ems, typed_starts, word => {
    if @divides_words { division.cuts_in(word, article) } else { [] }
  })
}

pub proof fn copies_break_at_different_words(paper: Paper, article: Article) {
  spec printed = paper.lines(article, :right)
  claim every typed in paper.lines(article, :left) {
    every i in 1..printed.size {
      printed[i][0].word.place != typed[0].word.place
        or printed[i][0].part is :lower(_)
        or printed[i - 1].size == 1
    }
  }
}

pub proof fn no_line_runs_past_its_margin(paper: Paper, article: Article, side: Side) {
  claim every line in paper.lines(article, side) { fits(line, side, paper.ems(side)) }
}

// Each word begins just once, so one that's in two halves is in no more.
pub proof fn words_are_divided_fairly(paper: Paper, article: Article, side: Side) {
  claim halves_pair_up(paper.lines(article, side))
  claim every line in paper.lines(article, side) {
    every it in line {
      if it.part is :upper(cut) {
        side == :right and paper.divides_words and division.is_fair_cut(it.word, cut, article)
      }
    }
  }
}

// Whether a printed line can be justified without ugly gaps.
pub fn Paper.is_nearly_full(self, line: [Piece]) -> Bool {
  line_width(line, :right) * 100 >= @printed_ems * em * 78
}

// Where a place falls on its line, in one copy. A dropped word is where the next word now stands,
// and a divided word is where the half with the slip is, or else where it begins.
pub fn Paper.zone(self, article: Article, side: Side, place: Size) -> Zone {
  for line in @lines(article, side) {
    at = line.find_where(it => it.word.place >= place) else continue
    piece = line[at]
    if piece.part is :upper(cut) and division.has_slip_below(piece.word, cut, article) {
      return :start
    }

    return zone_of(line, at, side)
  }

  panic("the place is past the end of the article")
}

// A word belongs to the third of its line that its middle is in.
fn zone_of(line: [Piece], at: Size, side: Side) -> Zone {
  if at == 0 { return :start }
  if at == line.size - 1 { return :end }

  middle = line_width(line[..at], side) + width(line[at], side) / 2
  match 3 * middle / line_width(line, side) {
    0 => :start
    1 => :middle
    else => :end
  }
}
