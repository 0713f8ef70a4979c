// The screen on which a draft is read and marked.
import icons { Icon }
import widgets/dialog
import ../game
import ../rules/article { Side }
import ../rules/desk { Desk }
import ../rules/marking { Mark }
import ./sheets { Lines, Sheets }

pub view Reading(desk: Desk) {
  // The copies are covered in a recess, since the clock has stopped.
  <main class.covered={game.is_in_recess}>
    <Sheets passage_count={desk.draft.passages.size}>
      view passage(index, side) {
        <MarkablePassage desk={desk} index={index} side={side}/>
      }
    </Sheets>
  </main>
  <HandIn mark_count={desk.mark_count()}/>
  if game.is_in_recess { <Recess/> }
}

view MarkablePassage(desk: Desk, index: Size, side: Side) {
  <Lines paper={desk.draft.paper} article={desk.draft.passages[index].article} side={side}>
    view word(word) {
      mark = Mark { side, place: word.place, is_repeat: word.is_repeat }
      <button
        class="word plain"
        aria-pressed={desk.marks[index].has(mark)}
        on.click={game.toggle(index, mark)}
      >
        <span>{word.text}</span>
      </button>
    }
  </Lines>
}

view HandIn(mark_count: Int) {
  <footer>
    if mark_count == 0 {
      <p>"Mark any word where the copies differ. If they agree, sign."</p>
    } else {
      <p>"There may be more. Pick a marked word again to rub it out."</p>
    }
    <button class="seal" class.brass={mark_count == 0} on.click={game.hand_in()}>
      if mark_count == 0 {
        <Icon name={icons.feather}/> "They agree: sign"
      } else {
        <Icon name={icons.undo_2}/> "Send back with {mark_count.with_noun("mark", "marks")}"
      }
    </button>
  </footer>
}

view Recess() {
  <dialog.Dialog aria-label="Recess" on.close={game.resume()}>
    <div class="stack">
      <h2>"The talks are in recess"</h2>
      <p>"The clock has stopped, and both copies have been locked away from the goats."</p>
      <div class="row">
        <button class="seal" autofocus on.click={game.resume()}>"Resume"</button>
        <button class="ghost end" on.click={game.walk_out()}>"Abandon the summit"</button>
      </div>
    </div>
  </dialog.Dialog>
}
