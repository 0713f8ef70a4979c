// A draft while it's being read: the marks on it, and the time that's left.
import json { Json }
import ./draft { Draft }
import ./marking { Mark }

pub type Desk {
  pub readonly draft: Draft,
  // There's a list of marks for each passage.
  pub readonly marks: List<List<Mark>>,
  pub readonly allowed_ms: Int,
  pub readonly left_ms: Int,
}
  claim @marks.size == @draft.passages.size
  claim 0 <= @left_ms <= @allowed_ms and @allowed_ms > 0

pub Desk is Json

pub fn Desk.new(take draft: Draft, allowed_ms: Int) -> Desk {
  require allowed_ms > 0
  claim result.draft == draft and result.marks.all(marks => marks.is_empty())
  claim result.left_ms == allowed_ms and result.allowed_ms == allowed_ms

  marks = List.filled(draft.passages.size, List<Mark>())
  Desk { draft, marks, allowed_ms, left_ms: allowed_ms }
}

// Makes the mark, or rubs it out if it's there already.
pub fn Desk.toggle(edit self, passage: Size, mark: Mark) {
  claim @marks[passage].has(mark) != old @marks[passage].has(mark)

  // No other mark comes or goes, in this passage or any other, and no time passes.
  claim every other: Mark {
    other == mark or @marks[passage].has(other) == old @marks[passage].has(other)
  }

  claim every i, marks in old @marks { i == passage or @marks[i] == marks }
  claim @draft == old @draft and @left_ms == old @left_ms and @allowed_ms == old @allowed_ms

  edit marks = @marks[passage]
  if marks.has(mark) { marks.retain(other => other != mark) } else { marks.push(mark) }
}

pub fn Desk.mark_count(self) -> Int { @marks.sum(marks => marks.size) }

pub fn Desk.spend(edit self, ms: Int) {
  claim @left_ms == if ms < 0 { old @left_ms } else { max(old @left_ms - ms, 0) }
  claim @draft == old @draft and @marks == old @marks and @allowed_ms == old @allowed_ms

  @left_ms -= ms.clamp(0, @left_ms)
}

pub fn Desk.is_out_of_time(self) -> Bool { @left_ms == 0 }

pub fn Desk.seconds_left(self) -> Int { @left_ms.ceil_div(1000) }
