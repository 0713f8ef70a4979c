// One Comma Apart, a proofreading game. This file chooses the screen.
import browser
import widgets/dialog
import widgets/shortcuts
import ./double_clicks
import ./game/clock
import ./game/lessons
import ./game/session
import ./game/summits
import ./views/bar { LessonBar, SummitBar }
import ./views/dismissal { Dismissal }
import ./views/enrollment { Enrollment }
import ./views/farewell { Farewell }
import ./views/reading { Reading, ReadingExercise }
import ./views/reviewing { Reviewing, ReviewingExercise }
import ./views/welcome { Welcome }

with clock.Ticks = clock.SteadyTicks {}

type Shortcut = pause | hand_in

const commands = [
  shortcuts.Command { id: Shortcut.pause, label: "Pause", keys: "p" },
  shortcuts.Command { id: Shortcut.hand_in, label: "Hand in the draft", keys: "mod+enter" },
]

// The number of the draft or the exercise, and whether they're all over.
fn progress(business: session.Business) -> (Int, Bool)? {
  match business {
    :summit(summit) => (summit.draft_number(), summit.stage is :over)
    :lesson(lesson) => (lesson.exercise_number(), lesson.stage is :over)
    :idle | :choosing_subject => none
  }
}

view Page() {
  var listener = shortcuts.Listener()
  live is_at_school = session.business is :choosing_subject | :lesson(_)

  fn press(event: KeyEvent) {
    if not session.is_reading_draft and not session.is_reading_exercise { return }
    shortcut = @listener.press(event, commands) else return
    match shortcut {
      :pause => summits.call_recess()
      :hand_in => if session.is_reading_exercise { lessons.hand_in() } else { summits.hand_in() }
    }
  }

  task start_each_screen_at_the_top {
    restart on session.is_reading_draft,
      session.is_reading_exercise,
      @is_at_school,
      progress(session.business)

    Window.scroll_to("room")
  }

  <div
    id="room"
    class="room light"
    class.night={@is_at_school}
    on.keydown={press(event)}
    on.mount={double_clicks.ignore_strays(element)}
  >
    match session.business {
      :idle => <Welcome/>
      :summit(summit) => {
        <SummitBar summit={summit}/>
        match summit.stage {
          :reading(desk) => <Reading key={summit.draft_number()} desk={desk}/>
          :reviewing => <Reviewing summit={summit}/>
          :over => <Farewell summit={summit}/>
        }
      }
      :choosing_subject => <Enrollment/>
      :lesson(lesson) => {
        <LessonBar lesson={lesson}/>
        match lesson.stage {
          :reading(current) => <ReadingExercise key={lesson.exercise_number()} exercise={current}/>
          :reviewing => <ReviewingExercise lesson={lesson}/>
          :over => <Dismissal lesson={lesson}/>
        }
      }
    }
    <dialog.ConfirmDialog/>
  </div>
}
