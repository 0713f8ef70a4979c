// The report card, open at one subject.
import ../game/records
import ../rules/exercise { Halves }
import ../rules/report_card { grades_kept }
import ../rules/subject { Subject }
import ./figures { grade_text }

// The chart's measurements, in its own units.
const axis_width = 26
const column_width = 64
const bar_width = 40
const height_of_a_half = 6
const baseline = 148
const chart_width = axis_width + grades_kept * column_width

pub view Grades(subject: Subject) {
  live grades = records.card.entries(subject).map(it => it.grade)

  <section class="report-card paper">
    <h2>"Report card"</h2>
    <p class="subject-name">{subject.title()}</p>
    <svg viewBox="0 0 {chart_width} {baseline + 8}" role="img" aria-label={read_out(@grades)}>
      for level in [0, 5, 10] {
        y = baseline - 2 * level * height_of_a_half
        <path class="rule" class.base={level == 0} d="M{axis_width} {y}H{chart_width}"/>
        <text class="axis" x={axis_width - 7} y={y}>"{level}"</text>
      }
      for column in 0..grades_kept {
        <Column
          middle={axis_width + column * column_width + column_width / 2}
          grade={@grades.get(column)}
          is_latest={column + 1 == @grades.size}
        />
      }
    </svg>
    <p class="key">
      if @grades.is_empty() {
        "No grades yet. Finish a lesson, and the tutor will find his pen."
      } else {
        "Out of ten, oldest first. The card keeps your last five."
      }
    </p>
  </section>
}

fn read_out(grades: [Halves]) -> Text {
  if grades.is_empty() { return "No grades" }
  "Grades, oldest first: {grades.map(it => grade_text(it)).join(", ")}"
}

view Column(middle: Int, grade: Halves?, is_latest: Bool) {
  height = (grade else 20) * height_of_a_half

  <g class.latest={is_latest}>
    <rect
      class={if grade is none { "blank" } else { "bar" }}
      x={middle - bar_width / 2}
      y={baseline - height}
      width={bar_width}
      height={height}
    />
    if grade is some(halves) {
      <text class="figure" x={middle} y={baseline - height - 13}>{grade_text(halves)}</text>
    }
  </g>
}
