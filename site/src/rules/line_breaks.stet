// Breaks words into lines, one line at a time. What the claims mean is at the end of the file.
import ./article { Side, Word }
import ./division { Piece }
import ./widths { em, width }

pub type Line = List<Piece>

// The words that begin on a line.
pub fn words_on(line: [Piece]) -> List<Word> {
  line.filter(it => it.begins_word()).map(it => it.word)
}

// `cuts_in` says where a word may be divided, and `avoided` has the places of words that shouldn't
// begin a line.
pub fn break_lines(
  words: [Word],
  side: Side,
  ems: Int,
  avoided: [Size],
  cuts_in: fn(Word) -> List<Size>,
) -> List<Line> {
  // Whatever the width, no word is lost, repeated, moved or changed.
  claim result.flat_map(words_on) == words
  claim keeps_clear(result, avoided)
  claim halves_pair_up(result)
  claim every line in result { fits(line, side, ems) }
  claim every line in result {
    every it in line {
      if it.part is :upper(cut) { cuts_in(it.word).has(cut) }
    }
  }

  var lines = List<Line>(), rest = words.map(word => Piece { word })
  while not rest.is_empty() {
    invariant lines.flat_map(words_on) + words_on(rest) == words
    invariant are_chained(lines) and is_whole_but_first(rest)
    invariant if lines.is_empty() { rest.all(it => it.part == :whole) }
    invariant if lines.last() is some(last) { leads_into(last, rest, avoided) }

    lines.push(take_line(edit rest, side, ems, avoided, cuts_in))
  }

  lines
}

// A line takes as many words as fit, and as much of the next as can be divided off. If that's none,
// it backs away from any avoided place.
fn take_line(
  edit rest: List<Piece>,
  side: Side,
  ems: Int,
  avoided: [Size],
  cuts_in: fn(Word) -> List<Size>,
) -> Line {
  proved require not rest.is_empty() and is_whole_but_first(rest)
  claim words_on(result) + words_on(rest) == words_on(old rest)
  claim rest.size < old rest.size and is_whole_but_first(rest)
  claim has_halves_just_at_ends(result) and result[0] == old rest[0]
  claim fits(result, side, ems) and leads_into(result, rest, avoided)
  claim if ending(result).part is :upper(cut) { cuts_in(ending(result).word).has(cut) }

  (count, room) = fill(rest, side, ems)
  if rest.get(count)?.word is some(word)
      and last_that_fits(cuts_in(word), word, side, room) is some(cut) {
    return take_divided(edit rest, count, cut)
  }

  kept = back_away(rest, count, avoided)
  proof fewer_are_no_wider(rest, kept, count, side)
  take_first(edit rest, kept)
}

// How many pieces fit on a line, and the room that they leave. The first goes on regardless.
fn fill(pieces: [Piece], side: Side, ems: Int) -> (Size, Int) {
  var count = 1, room = ems * em - width(pieces[0], side)
  while count < pieces.size {
    invariant 0 < count <= pieces.size and (count == 1 or room >= 0)
    invariant room == ems * em - pieces[..count].sum(it => width(it, side))

    needed = width(pieces[count], side)
    if needed > room { break }
    room -= needed
    count += 1
  }

  (count, room)
}

fn last_that_fits(cuts: [Size], word: Word, side: Side, room: Int) -> Size? {
  cuts.filter(cut => width(Piece { word, part: :upper(cut) }, side) <= room).max()
}

// The most pieces, up to `count`, after which the next line wouldn't begin at an avoided place.
fn back_away(pieces: [Piece], count: Size, avoided: [Size]) -> Size {
  var kept = count
  while 1 < kept < pieces.size and avoided.has(pieces[kept].word.place) { kept -= 1 }

  kept
}

// Takes `count` pieces and the upper half of the next, whose lower half is left to begin `rest`.
fn take_divided(edit rest: List<Piece>, count: Size, cut: Size) -> Line {
  var line = take_first(edit rest, count)
  word = rest[0].word
  line.push(Piece { word, part: :upper(cut) })
  rest[0] = Piece { word, part: :lower(cut) }
  line
}

fn take_first(edit rest: List<Piece>, count: Size) -> Line {
  later = rest.split_off(count)
  replace(edit rest, later)
}

// No line is empty, and none but the first begins with the start of a word at an avoided place. The
// exception is a line after one that has a single word, which can't be broken any earlier.
spec fn keeps_clear(lines: [Line], avoided: [Size]) -> Bool {
  every i, line in lines {
    line.size > 0
      and (i == 0
        or lines[i - 1].size == 1
        or line[0].part is :lower(_)
        or not avoided.has(line[0].word.place))
  }
}

// A line that's a single word, or the rest of one, can't be broken any earlier.
pub spec fn fits(line: [Piece], side: Side, ems: Int) -> Bool {
  line.size == 1 or line.sum(it => width(it, side)) <= 100 * ems
}

// An upper half ends its line, and the lower half of the same word, at the same cut, begins the
// next. There are no other halves.
pub spec fn halves_pair_up(lines: [Line]) -> Bool {
  are_chained(lines) and (lines.is_empty() or ending(lines[lines.size - 1]).part is not :upper(_))
}

// The same, but that the last line may still be waiting for its lower half.
spec fn are_chained(lines: [Line]) -> Bool {
  every i, line in lines {
    has_halves_just_at_ends(line)
      and if i == 0 { line[0].part == :whole } else { are_joined(ending(lines[i - 1]), line[0]) }
  }
}

spec fn has_halves_just_at_ends(line: [Piece]) -> Bool {
  line.size > 0 and every at, it in line {
    (it.part is not :upper(_) or at == line.size - 1) and (it.part is not :lower(_) or at == 0)
  }
}

spec fn ending(line: [Piece]) -> Piece { line[line.size - 1] }

spec fn are_joined(last: Piece, next: Piece) -> Bool {
  if last.part is :upper(cut) {
    next.word == last.word and next.part == :lower(cut)
  } else {
    next.part == :whole
  }
}

// What's still to be set is whole words, though it may begin with a lower half.
spec fn is_whole_but_first(rest: [Piece]) -> Bool {
  every i, it in rest { it.part == :whole or i == 0 and it.part is :lower(_) }
}

// Whether the next line may begin as `rest` does. If nothing is left, no half is waiting either.
spec fn leads_into(line: [Piece], rest: [Piece], avoided: [Size]) -> Bool {
  if line.is_empty() { return false }
  next = rest.first() else return ending(line).part is not :upper(_)
  are_joined(ending(line), next)
    and (line.size == 1 or next.part is :lower(_) or not avoided.has(next.word.place))
}

// By induction on how many are left off.
proof fn fewer_are_no_wider(pieces: [Piece], fewer: Size, more: Size, side: Side) {
  require fewer <= more <= pieces.size
  claim pieces[..fewer].sum(it => width(it, side)) <= pieces[..more].sum(it => width(it, side))
  decreases more

  if more > fewer { fewer_are_no_wider(pieces, fewer, more - 1, side) }
}
