// Numbers as the page writes them.

pub fn points_text(points: Int) -> Text {
  if points < 0 { "−{(-points).with_commas()}" } else { points.with_commas() }
}

pub fn clock_text(seconds: Int) -> Text { "{seconds / 60}:{(seconds % 60).zero_pad(2)}" }

pub fn grade_text(halves: Int) -> Text {
  if halves == 1 { "½" } else if halves % 2 == 1 { "{halves / 2}½" } else { "{halves / 2}" }
}

expect points_text(1250) == "1,250" and points_text(-40) == "−40" and points_text(0) == "0"
expect clock_text(65) == "1:05" and clock_text(0) == "0:00"
expect [0, 1, 2, 13, 20].map(grade_text) == ["0", "½", "1", "6½", "10"]
