// What the player is asked before something is thrown away.
import widgets/dialog

pub table Question | title: Str                     | accept: Str     | detail: Str {
  abandon_summit   | "Abandon the summit?"          | "Abandon it"    | "Its points will be lost. Your dossier keeps the drafts that you've handed in."
  leave_lesson     | "Leave the lesson?"            | "Leave it"      | "It won't be graded, and the tutor will eat your exercises."
  forget_dossier   | "Feed your dossier to a goat?" | "Feed the goat" | "The typists will forget everything that they know about your blind spots."
}

pub fn Question.is_confirmed(self) -> Bool {
  await dialog.confirm(@title, detail: @detail, accept: @accept, is_destructive: true)
}
