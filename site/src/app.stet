// One Comma Apart, a proofreading game. This file chooses the screen.
import ./game
import ./views/bar { Bar }
import ./views/reading { Reading }

view Page() {
  <div class="room light">
    if game.summit is some(summit) {
      <Bar summit={summit}/>
      match summit.stage {
        :reading(desk) => <Reading desk={desk}/>
        :reviewing => <button on.click={game.advance()}>"Next draft"</button>
        :over => <p>"{summit.points()} points"</p>
      }
    } else {
      <button on.click={game.begin()}>"Open the summit"</button>
    }
  </div>
}
