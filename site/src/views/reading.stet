// The screen on which a draft or an exercise is read and marked.
import icons { Icon }
import widgets/dialog
import ../game/lessons
import ../game/session
import ../game/summits
import ../rules/desk { Desk }
import ../rules/exercise { Exercise }
import ./pencil { Markable }
import ./sheets { Sheets }
import ./tutor { Consultation }

pub view Reading(desk: Desk) {
  // A draft that comes back in recess can't take the focus until it has been resumed.
  var has_been_in_sight = not session.is_in_recess

  task note_first_sight {
    run while not session.is_in_recess

    @has_been_in_sight = true
  }

  // The copies are covered in a recess, since the clock has stopped.
  <main class.covered={session.is_in_recess} tabindex="-1" autofocus={@has_been_in_sight}>
    <Sheets passage_count={desk.draft.passages.size}>
      view passage(index, side) {
        <Markable
          id="copy-{side.name}-{index}"
          paper={desk.draft.paper}
          article={desk.draft.passages[index].article}
          side={side}
          marks={desk.marks[index]}
          on.toggle={summits.toggle(index, value)}
        />
      }
    </Sheets>
  </main>
  <HandIn mark_count={desk.mark_count()} is_summit on.hand_in={summits.hand_in()}/>
  if session.is_in_recess { <Recess/> }
}

pub view ReadingExercise(exercise: Exercise) {
  <main class="exercise" tabindex="-1" autofocus>
    <Sheets passage_count={1}>
      view passage(index, side) {
        <Markable
          id="copy-{side.name}-{index}"
          paper={exercise.paper()}
          article={exercise.passage().article}
          side={side}
          marks={exercise.marks()}
          hint={exercise.hint()}
          on.toggle={lessons.toggle(value)}
        />
      }
    </Sheets>
    <Consultation exercise={exercise}/>
  </main>
  <HandIn mark_count={exercise.marks().size} on.hand_in={lessons.hand_in()}/>
}

view HandIn(mark_count: Int, is_summit: Bool = false, on.hand_in) {
  <div class="rail">
    <footer>
      <p>
        <span class="advice" class.covered={mark_count > 0}>
          "Mark each difference in either copy. If there are none, sign."
        </span>
        <span class="advice" class.covered={mark_count == 0}>
          if is_summit { "There may be more. " }
          "Pick a marked word again to rub it out."
        </span>
        <span class="keys">
          "Tab and the arrows move · Space marks · Ctrl or ⌘ with Enter hands in"
          if is_summit { " · P pauses" }
        </span>
      </p>
      <button class="seal" class.brass={mark_count == 0} on.click={on.hand_in()}>
        if mark_count == 0 {
          <Icon name={icons.feather}/> "They agree: sign"
        } else {
          <Icon name={icons.undo_2}/> "Send back with {mark_count.with_noun("mark", "marks")}"
        }
      </button>
    </footer>
  </div>
}

view Recess() {
  <dialog.Dialog aria-label="Recess" on.close={summits.resume()}>
    <div class="stack">
      <h2>"The talks are in recess"</h2>
      <p>"The clock has stopped, and both copies have been locked away from the goats."</p>
      <div class="row">
        <button class="seal" autofocus on.click={summits.resume()}>"Resume"</button>
        <button class="ghost end" on.click={summits.ask_to_abandon()}>"Abandon the summit"</button>
      </div>
    </div>
  </dialog.Dialog>
}
