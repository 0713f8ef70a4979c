// One Comma Apart, a proofreading game. This file chooses the screen.
import widgets/dialog
import widgets/shortcuts
import ./game
import ./views/bar { Bar }
import ./views/farewell { Farewell }
import ./views/reading { Reading }
import ./views/reviewing { Reviewing }
import ./views/welcome { Welcome }

with game.Ticks = game.SteadyTicks {}

type Shortcut = pause | hand_in

const commands = [
  shortcuts.Command { id: Shortcut.pause, label: "Pause", keys: "p" },
  shortcuts.Command { id: Shortcut.hand_in, label: "Hand in the draft", keys: "mod+enter" },
]

view Page() {
  var listener = shortcuts.Listener()

  fn press(event: KeyEvent) {
    if not game.is_reading { return }
    shortcut = @listener.press(event, commands) else return
    match shortcut {
      :pause => game.call_recess()
      :hand_in => game.hand_in()
    }
  }

  task start_each_screen_at_the_top {
    restart on game.is_reading, game.summit?.draft_number(), game.summit?.stage is some(:over)

    Window.scroll_to("room")
  }

  <div id="room" class="room light" on.keydown={press(event)}>
    if game.summit is some(summit) {
      <Bar summit={summit}/>
      match summit.stage {
        :reading(desk) => <Reading key={summit.draft_number()} desk={desk}/>
        :reviewing => <Reviewing summit={summit}/>
        :over => <Farewell summit={summit}/>
      }
    } else {
      <Welcome/>
    }
    <dialog.ConfirmDialog/>
  </div>
}
