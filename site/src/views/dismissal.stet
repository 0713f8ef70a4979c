// The last screen of a lesson: the grade, the tutor's remark and how each exercise went.
import fields
import extra/data_table
import ../game/lessons
import ../game/session
import ../rules/exercise { Exercise, Halves }
import ../rules/lesson { Lesson, exercise_count }
import ./classroom { Classroom }
import ./figures { grade_text }
import ./grades { Grades }
import ./tutor { Portrait }

table remark_on(grade: Halves) -> Str {
  20      => "Flawless. I shall have it framed, and then I shall eat the frame."
  17..=19 => "Very nearly perfect. I had to read it twice to find something to chew on."
  14..=16 => "Sound work. I would trust you with a small treaty, or a large menu."
  10..=13 => "Passable. Ambassadors have got by on less, though not the ones who came home."
  5..=9   => "Your eyes were open, and I have put that in your report."
  1..=4   => "I once taught a haddock. I find that I think of him more and more."
  else    => "Nothing at all. It takes a kind of gift, and the Ministry will be in touch."
}

pub view Dismissal(lesson: Lesson) {
  live incidents = lesson.incidents()

  <main>
    <section class="paper result">
      <Classroom><Tally lesson={lesson}/></Classroom>
      <div class="verdict">
        <div>
          <p class="inscription">"Class is dismissed. Your grade is"</p>
          <h2 class="grade" tabindex="-1" autofocus>
            "{grade_text(lesson.grade())} " <small>"out of {exercise_count}"</small>
          </h2>
        </div>
        <figure>
          <Portrait/>
          <div>
            <blockquote>"“{remark_on(lesson.grade())}”"</blockquote>
            <figcaption class="inscription">"The tutor"</figcaption>
          </div>
        </figure>
        <div class="stack">
          <button class="seal" on.click={lessons.begin(lesson.subject)}>
            "Same subject again"
          </button>
          <button on.click={lessons.choose_subject()}>"Another subject"</button>
          <button on.click={session.go_to_first_screen()}>"First screen"</button>
        </div>
      </div>
    </section>
    <div class="stack">
      <Grades subject={lesson.subject}/>
      if not @incidents.is_empty() {
        <section class="paper stack">
          <h2>"You caused {@incidents.size.with_noun("incident", "incidents")}"</h2>
          <ul class="headlines">
            for i, incident in @incidents key i { <li>{incident.report.headline}</li> }
          </ul>
        </section>
      }
    </div>
    <section class="paper stack">
      <h2>"How each exercise went"</h2>
      <Register exercises={lesson.handed_in}/>
    </section>
  </main>
}

// On the blackboard, each exercise gets a tick, half a tick or a cross.
table stroke_for(earned: Halves) -> Str {
  0    => "M-10-11l20 22M10-11l-20 22"
  1    => "M-13 1l9 11 8-13"
  else => "M-13 1l9 11 18-26"
}

view Tally(lesson: Lesson) {
  for i, exercise in lesson.handed_in key i {
    <path
      class="stroke stroke-{exercise.earned()}"
      transform="translate({i % 5 * 56 - 112} {i / 5 * 46 - 22})"
      d={stroke_for(exercise.earned())}
    />
  }
}

pub data Row { number: Int, outcome: Text, slip: Text, halves: Int }
pub Row is fields.Fields

fn row_for(number: Int, exercise: Exercise) -> Row {
  article = exercise.passage().article
  slip = article.alterations.first().map(it => it.slip.describe(article.agreed[it.place]))
  Row {
    number,
    outcome: outcome_of(exercise),
    slip: slip else "The copies agreed",
    halves: exercise.earned(),
  }
}

fn outcome_of(exercise: Exercise) -> Text {
  score = exercise.verdict().score
  var parts = List<Text>()
  if score.caught > 0 { parts.push("Caught") }
  if score.missed > 0 { parts.push("Missed") }
  if score.were_copies_alike() and score.is_flawless() { parts.push("Rightly signed") }
  if score.false_alarms > 0 {
    parts.push(score.false_alarms.with_noun("false alarm", "false alarms"))
  }

  if exercise.was_tutor_asked { parts.push("tutor asked") }
  parts.join(", ")
}

view Register(exercises: List<Exercise>) {
  live rows = List.filled_by(exercises.size, i => row_for(i + 1, exercises[i]))
  live columns = [
    data_table.column("number", "No.", sortable: false),
    data_table.column("outcome", "Outcome", sortable: false),
    data_table.column("halves", "Earned", sortable: false, numeric: true),
  ]
  live table = data_table.table(@rows, row => "{row.number}", @columns)

  <data_table.Table table={@table} label="How each exercise went" cards={false}>
    view cell(row, field) {
      match field {
        "number" => "{row.number}"
        "outcome" => {
          <b class="outcome halves-{row.halves}">{row.outcome}</b>
          <span class="slip">{row.slip}</span>
        }
        else => <b class="earned halves-{row.halves}">{grade_text(row.halves)}</b>
      }
    }
  </data_table.Table>
}
