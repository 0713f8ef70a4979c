// One Comma Apart, a proofreading game. This file chooses the screen.
import browser
import widgets/dialog
import widgets/shortcuts
import ./double_clicks
import ./game
import ./views/bar { Bar, LessonBar }
import ./views/dismissal { Dismissal }
import ./views/enrollment { Enrollment }
import ./views/farewell { Farewell }
import ./views/reading { Reading, ReadingExercise }
import ./views/reviewing { Reviewing, ReviewingExercise }
import ./views/welcome { Welcome }

with game.Ticks = game.SteadyTicks {}

type Shortcut = pause | hand_in

const commands = [
  shortcuts.Command { id: Shortcut.pause, label: "Pause", keys: "p" },
  shortcuts.Command { id: Shortcut.hand_in, label: "Hand in the draft", keys: "mod+enter" },
]

// The number of the draft or the exercise, and whether they're all over.
fn progress(business: game.Business) -> (Int, Bool)? {
  match business {
    :summit(summit) => (summit.draft_number(), summit.stage is :over)
    :lesson(lesson) => (lesson.exercise_number(), lesson.stage is :over)
    :idle | :choosing_subject => none
  }
}

view Page() {
  var listener = shortcuts.Listener()
  live is_at_school = game.business is :choosing_subject | :lesson(_)

  fn press(event: KeyEvent) {
    if not game.is_reading and not game.is_in_exercise { return }
    shortcut = @listener.press(event, commands) else return
    match shortcut {
      :pause => game.call_recess()
      :hand_in => if game.is_in_exercise { game.hand_in_exercise() } else { game.hand_in() }
    }
  }

  task start_each_screen_at_the_top {
    restart on game.is_reading, game.is_in_exercise, @is_at_school, progress(game.business)

    Window.scroll_to("room")
  }

  <div
    id="room"
    class="room light"
    class.night={@is_at_school}
    on.keydown={press(event)}
    on.mount={double_clicks.ignore_strays(element)}
  >
    match game.business {
      :idle => <Welcome/>
      :summit(summit) => {
        <Bar summit={summit}/>
        match summit.stage {
          :reading(desk) => <Reading key={summit.draft_number()} desk={desk}/>
          :reviewing => <Reviewing summit={summit}/>
          :over => <Farewell summit={summit}/>
        }
      }
      :choosing_subject => <Enrollment/>
      :lesson(lesson) => {
        <LessonBar lesson={lesson}/>
        match lesson.stage {
          :reading(current) => <ReadingExercise key={lesson.exercise_number()} exercise={current}/>
          :reviewing => <ReviewingExercise lesson={lesson}/>
          :over => <Dismissal lesson={lesson}/>
        }
      }
    }
    <dialog.ConfirmDialog/>
  </div>
}
