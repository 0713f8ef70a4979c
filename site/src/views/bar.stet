// The bar along the top of a summit or a lesson, with its progress, its score and any clock.
import icons { Icon }
import ../game/lessons
import ../game/summits
import ../rules/desk { Desk }
import ../rules/exercise { Halves }
import ../rules/lesson { Lesson, exercise_count }
import ../rules/summit { Summit, draft_count }
import ./figures { clock_text, grade_text, points_text }

const urgent_seconds = 10

// How a draft or an exercise went. Each name is a class in bar.css.
type Bead = settled | helped | troubled

// An exercise's bead is as full as what it earned.
table bead_for(earned: Halves) -> Bead {
  0    => :troubled
  1    => :helped
  else => :settled
}

pub view SummitBar(summit: Summit) {
  <Bar
    title={summit.title}
    round="Draft"
    number={summit.draft_number()}
    count={draft_count}
    beads={summit.verdicts.map(it => if it.score.missed > 0 { Bead.troubled } else { :settled })}
    score={points_text(summit.points())}
    unit="points"
  >
    if summit.stage is :reading(desk) {
      <Countdown desk={desk}/>
      <button class="chalk icon" aria-label="Pause" on.click={summits.call_recess()}>
        <Icon name={icons.pause}/>
      </button>
    }
  </Bar>
}

pub view LessonBar(lesson: Lesson) {
  <Bar
    title={lesson.subject.title()}
    round="Exercise"
    number={lesson.exercise_number()}
    count={exercise_count}
    beads={lesson.handed_in.map(it => bead_for(it.earned()))}
    score={grade_text(lesson.grade())}
    unit="earned"
  >
    if not lesson.is_complete() {
      <button class="chalk leave" aria-label="Leave the lesson" on.click={lessons.ask_to_leave()}>
        <Icon name={icons.door_open}/> <span>"Leave"</span>
      </button>
    }
  </Bar>
}

// `beads` has one for each round that has been handed in, and the children are the controls.
view Bar(
  title: Str,
  round: Str,
  number: Int,
  count: Int,
  beads: List<Bead>,
  score: Str,
  unit: Str,
  children: view(),
) {
  <header>
    <div class="treaty">
      <h1>{title}</h1>
      <p>
        <span class="round">"{round} {number} of {count}"</span>
        <span class="beads" aria-hidden="true">
          for index in 0..count {
            if beads.get(index) is some(bead) {
              <i class={bead.name}></i>
            } else {
              <i class.current={index + 1 == number}></i>
            }
          }
        </span>
      </p>
    </div>
    <p class="points"><b>{score}</b> " {unit}"</p>
    children()
  </header>
}

view Countdown(desk: Desk) {
  live percent_left = 100.0 * F64(desk.left_ms) / F64(desk.allowed_ms)
  live is_urgent = desk.seconds_left() <= urgent_seconds

  <div class="countdown" class.urgent={@is_urgent}>
    <svg viewBox="-20 -20 40 40" aria-hidden="true">
      <circle class="dial" r="18"/>
      <circle class="sweep" r="7.5" pathLength="100" stroke-dasharray="{@percent_left} 100"/>
    </svg>
    <span role="timer" aria-label="Time left">{clock_text(desk.seconds_left())}</span>
    <span class="sr-only" role="alert">
      if @is_urgent { "{urgent_seconds} seconds left" }
    </span>
  </div>
}
