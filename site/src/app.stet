// One Comma Apart, a proofreading game. This file chooses the screen.
import widgets/dialog
import ./game
import ./views/bar { Bar }
import ./views/reading { Reading }
import ./views/reviewing { Reviewing }

view Page() {
  <div class="room light">
    if game.summit is some(summit) {
      <Bar summit={summit}/>
      match summit.stage {
        :reading(desk) => <Reading desk={desk}/>
        :reviewing => <Reviewing summit={summit}/>
        :over => <p>"{summit.points()} points"</p>
      }
    } else {
      <button on.click={game.begin()}>"Open the summit"</button>
    }
    <dialog.ConfirmDialog/>
  </div>
}
