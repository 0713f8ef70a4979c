// The bar along the top of a summit or a lesson, with its progress, its score and any clock.
import icons { Icon }
import ../game/lessons
import ../game/summits
import ../rules/desk { Desk }
import ../rules/lesson { Lesson, exercise_count }
import ../rules/summit { Summit, draft_count }
import ./figures { clock_text, grade_text, points_text }

const urgent_seconds = 10

pub view Bar(summit: Summit) {
  <header>
    <div class="treaty">
      <h1>{summit.title}</h1>
      <p>
        <span class="round">"Draft {summit.draft_number()} of {draft_count}"</span>
        <Progress summit={summit}/>
      </p>
    </div>
    <p class="points"><b>{points_text(summit.points())}</b> " points"</p>
    if summit.stage is :reading(desk) {
      <Countdown desk={desk}/>
      <button class="chalk icon" aria-label="Pause" on.click={summits.call_recess()}>
        <Icon name={icons.pause}/>
      </button>
    }
  </header>
}

// A bead for each draft, which turns red if anything in it was missed.
view Progress(summit: Summit) {
  <span class="beads" aria-hidden="true">
    for round in 0..draft_count {
      if summit.verdicts.get(round) is some(verdict) {
        <i class={if verdict.score.missed > 0 { "troubled" } else { "settled" }}></i>
      } else {
        <i class.current={round + 1 == summit.draft_number()}></i>
      }
    }
  </span>
}

view Countdown(desk: Desk) {
  live percent_left = 100.0 * F64(desk.left_ms) / F64(desk.allowed_ms)
  live is_urgent = desk.seconds_left() <= urgent_seconds

  <div class="countdown" class.urgent={@is_urgent}>
    <svg viewBox="-20 -20 40 40" aria-hidden="true">
      <circle class="dial" r="18"/>
      <circle class="sweep" r="7.5" pathLength="100" stroke-dasharray="{@percent_left} 100"/>
    </svg>
    <span role="timer" aria-label="Time left">{clock_text(desk.seconds_left())}</span>
    <span class="sr-only" role="alert">
      if @is_urgent { "{urgent_seconds} seconds left" }
    </span>
  </div>
}

pub view LessonBar(lesson: Lesson) {
  <header>
    <div class="treaty">
      <h1>{lesson.subject.title()}</h1>
      <p>
        <span class="round">"Exercise {lesson.exercise_number()} of {exercise_count}"</span>
        <LessonProgress lesson={lesson}/>
      </p>
    </div>
    <p class="points"><b>{grade_text(lesson.grade())}</b> " earned"</p>
    if not lesson.is_complete() {
      <button class="chalk leave" aria-label="Leave the lesson" on.click={lessons.ask_to_leave()}>
        <Icon name={icons.door_open}/> <span>"Leave"</span>
      </button>
    }
  </header>
}

// A bead for each exercise, which is as full as the mark that it earned.
view LessonProgress(lesson: Lesson) {
  <span class="beads" aria-hidden="true">
    for index in 0..exercise_count {
      match lesson.handed_in.get(index)?.earned() {
        some(0) => <i class="troubled"></i>
        some(1) => <i class="helped"></i>
        some(_) => <i class="settled"></i>
        none => <i class.current={index + 1 == lesson.exercise_number()}></i>
      }
    }
  </span>
}
