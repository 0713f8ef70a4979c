// What the browser decides when a draft or an exercise is dealt.
import ../rules/typeset { Paper }

// In a window of fewer pixels than this, long lines would need type too small to read a comma in.
const least_width_for_wide_paper = 1000

// A draft keeps the paper that it was dealt on, so its lines don't move if the window is resized.
pub fn paper_for_window() -> Paper {
  if Window.size().0 < least_width_for_wide_paper { :narrow } else { :wide }
}

pub fn draw_seed() -> Int { Random.below(1 << 53) }
