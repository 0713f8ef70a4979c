// The screen on which a draft is read and marked.
import icons { Icon }
import widgets/dialog
import ../game
import ../rules/desk { Desk }
import ./pencil { Markable }
import ./sheets { Sheets }

pub view Reading(desk: Desk) {
  // The copies are covered in a recess, since the clock has stopped.
  <main class.covered={game.is_in_recess} tabindex="-1" autofocus>
    <Sheets passage_count={desk.draft.passages.size}>
      view passage(index, side) {
        <Markable
          id="copy-{side.name}-{index}"
          paper={desk.draft.paper}
          article={desk.draft.passages[index].article}
          side={side}
          marks={desk.marks[index]}
          on.toggle={game.toggle(index, value)}
        />
      }
    </Sheets>
  </main>
  <HandIn mark_count={desk.mark_count()}/>
  if game.is_in_recess { <Recess/> }
}

view HandIn(mark_count: Int) {
  <footer>
    <p>
      if mark_count == 0 {
        "Mark each difference in either copy. If there are none, sign."
      } else {
        "There may be more. Pick a marked word again to rub it out."
      }
      <span class="keys">
        "Tab and the arrows move · Space marks · Ctrl or ⌘ with Enter hands in · P pauses"
      </span>
    </p>
    <button class="seal" class.brass={mark_count == 0} on.click={game.hand_in()}>
      if mark_count == 0 {
        <Icon name={icons.feather}/> "They agree: sign"
      } else {
        <Icon name={icons.undo_2}/> "Send back with {mark_count.with_noun("mark", "marks")}"
      }
    </button>
  </footer>
}

view Recess() {
  <dialog.Dialog aria-label="Recess" on.close={game.resume()}>
    <div class="stack">
      <h2>"The talks are in recess"</h2>
      <p>"The clock has stopped, and both copies have been locked away from the goats."</p>
      <div class="row">
        <button class="seal" autofocus on.click={game.resume()}>"Resume"</button>
        <button class="ghost end" on.click={game.ask_to_abandon()}>"Abandon the summit"</button>
      </div>
    </div>
  </dialog.Dialog>
}
