// Sets a copy on paper, and says where on its line each word falls. The page draws these lines and
// never lets the browser wrap them, so that's where the word was seen. line_breaks.stet makes the
// lines, by the measures in widths.stet.
import json { Json }
import ./article { Article, Side, Word }
import ./division { Piece }
import ./line_breaks { Line, break_lines, fits, halves_pair_up, words_on }
import ./widths { em, line_width, width }

// The width of a line in each copy, in ems. The left is typewritten and the right is printed.
// Nothing is dealt on the undivided papers, which keep the lines of what was saved before the
// printer divided words.
pub table Paper    | typed_ems: Int | printed_ems: Int | divides_words: Bool {
  wide             | 26             | 24               | true
  narrow           | 20             | 20               | true
  undivided_wide   | 26             | 24               | false
  undivided_narrow | 20             | 20               | false
}

// The undivided papers came first, so saves know them by the plain names.
pub Paper is Json {
  wide as "new_wide"
  narrow as "new_narrow"
  undivided_wide as "wide"
  undivided_narrow as "narrow"
}

pub fn Paper.ems(self, side: Side) -> Int {
  if side == :left { @typed_ems } else { @printed_ems }
}

// The printer keeps clear of the typist's breaks, so the copies can't be matched by their shape.
pub fn Paper.lines(self, article: Article, side: Side) -> List<Line> {
  claim result.flat_map(words_on).map(word => word.text) == article.text_from(side, 0)

  // The words keep their places too, wherever the lines break.
  claim result.flat_map(words_on) == article.words(side)

  typed = break_lines(article.words(:left), :left, @typed_ems, [], _ => [])
  if side == :left { return typed }
  typed_starts = typed.filter_map(line => line.first()?.word.place)
  break_lines(article.words(:right), :right, @printed_ems, typed_starts, word => {
    if @divides_words { division.cuts_in(word, article) } else { [] }
  })
}

pub proof fn copies_break_at_different_words(paper: Paper, article: Article) {
  spec printed = paper.lines(article, :right)
  claim every typed in paper.lines(article, :left) {
    every i in 1..printed.size {
      printed[i][0].word.place != typed[0].word.place
        or printed[i][0].part is :lower(_)
        or printed[i - 1].size == 1
    }
  }
}

pub proof fn no_line_runs_past_its_margin(paper: Paper, article: Article, side: Side) {
  claim every line in paper.lines(article, side) { fits(line, side, paper.ems(side)) }
}

// Each word begins just once, so one that's in two halves is in no more.
pub proof fn words_are_divided_fairly(paper: Paper, article: Article, side: Side) {
  claim halves_pair_up(paper.lines(article, side))
  claim every line in paper.lines(article, side) {
    every it in line {
      if it.part is :upper(cut) {
        side == :right and paper.divides_words and division.is_fair_cut(it.word, cut, article)
      }
    }
  }
}

// Whether a printed line can be justified without ugly gaps.
pub fn Paper.is_nearly_full(self, line: [Piece]) -> Bool {
  line_width(line, :right) * 100 >= @printed_ems * em * 78
}

// The thirds of a line.
pub table Zone | label: Str | phrase: Str {
  start        | "Start"    | "at the start"
  middle       | "Middle"   | "in the middle"
  end          | "End"      | "at the end"
}

pub Zone is Json

// Where a place falls on its line, in one copy. A dropped word is where the next word now stands,
// and a divided word is where the half with the slip is, or else where it begins.
pub fn Paper.zone(self, article: Article, side: Side, place: Size) -> Zone {
  for line in @lines(article, side) {
    at = line.find_where(it => it.word.place >= place) else continue
    piece = line[at]
    if piece.part is :upper(cut) and division.has_slip_below(piece.word, cut, article) {
      return :start
    }

    return zone_of(line, at, side)
  }

  panic("the place is past the end of the article")
}

// A word belongs to the third of its line that its middle is in.
fn zone_of(line: [Piece], at: Size, side: Side) -> Zone {
  if at == 0 { return :start }
  if at == line.size - 1 { return :end }

  middle = line_width(line[..at], side) + width(line[at], side) / 2
  match 3 * middle / line_width(line, side) {
    0 => :start
    1 => :middle
    else => :end
  }
}
