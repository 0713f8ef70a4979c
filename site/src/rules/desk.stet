// A draft while it's being read: the marks on it, and the time that's left.
import ./draft { Draft }
import ./marking { Mark }

pub type Desk {
  pub readonly draft: Draft,
  // There's a list of marks for each passage.
  pub readonly marks: List<List<Mark>>,
  pub readonly allowed_ms: Int,
  pub readonly left_ms: Int,
}
  claim @marks.size == @draft.passages.size
  claim 0 <= @left_ms <= @allowed_ms and @allowed_ms > 0

pub fn Desk.new(take draft: Draft, allowed_ms: Int) -> Desk {
  require allowed_ms > 0

  marks = List.filled(draft.passages.size, List<Mark>())
  Desk { draft, marks, allowed_ms, left_ms: allowed_ms }
}

// Makes the mark, or rubs it out if it's there already.
pub fn Desk.toggle(edit self, passage: Size, mark: Mark) {
  edit marks = @marks[passage]
  if marks.has(mark) { marks.retain(other => other != mark) } else { marks.push(mark) }
}

pub fn Desk.mark_count(self) -> Int { @marks.sum(marks => marks.size) }

pub fn Desk.spend(edit self, ms: Int) { @left_ms -= ms.clamp(0, @left_ms) }

pub fn Desk.is_out_of_time(self) -> Bool { @left_ms == 0 }

pub fn Desk.seconds_left(self) -> Int { @left_ms.ceil_div(1000) }
