// What one draft or exercise earned, under a rubber stamp.
import ../rules/exercise { Exercise }
import ../rules/verdict { Score }
import ./figures { grade_text, points_text }

table Stamp    | words: Str        | remark: Str {
  ratified     | "Ratified"        | "The copies agreed, and you had the nerve to say so."
  spotless     | "Well spotted"    | "You caught everything, and offended nobody."
  overzealous  | "Overzealous"     | "You caught everything, and some things that weren't there."
  imagined     | "Nothing wrong"   | "The copies agreed. Both typists are hurt."
  slipped      | "Slipped past"    | "You sent it back, but not for everything."
  misguided    | "Slipped past"    | "You sent it back, for all the wrong reasons."
  signed_badly | "Signed in error" | "The copies differed, and now both are the law."
  late         | "Out of time"     | "The draft was taken from your hands as it stood."
}

fn stamp_for(score: Score) -> Stamp {
  match score.ending {
    :timed_out => :late
    :signed => if score.were_copies_alike() { :ratified } else { :signed_badly }
    :sent_back if score.were_copies_alike() => :imagined
    :sent_back if score.missed > 0 => if score.caught > 0 { :slipped } else { :misguided }
    :sent_back => if score.is_flawless() { :spotless } else { :overzealous }
  }
}

// The lines that add up to the draft's points, without those that come to nothing.
fn ledger(score: Score) -> List<(Text, Int)> {
  lines: List<(Text, Int)> = [
    ("{score.caught} caught", score.caught * verdict.points_for_catch),
    ("Rightly signed", score.signature_points()),
    ("Time to spare", score.speed_points()),
    ("{score.missed} missed", -score.missed * verdict.cost_of_miss),
    (
      score.false_alarms.with_noun("false alarm", "false alarms"),
      -score.false_alarms * verdict.cost_of_false_alarm,
    ),
  ]
  lines.filter(line => line.1 != 0)
}

view Stamped(score: Score, children: view()) {
  live stamp = stamp_for(score)

  <section class="scorecard paper">
    <h2 class="stamp" class.flawless={score.is_flawless()} tabindex="-1" autofocus>
      {@stamp.words}
    </h2>
    <p class="remark">{@stamp.remark}</p>
    children()
  </section>
}

pub view Scorecard(score: Score, children: view()) {
  <Stamped score={score}>
    <dl>
      for line in ledger(score) key line.0 {
        <div><dt>{line.0}</dt><dd>{points_text(line.1)}</dd></div>
      }
      <div class="total"><dt>"This draft"</dt><dd>{points_text(score.points())}</dd></div>
    </dl>
    children()
  </Stamped>
}

pub view ExerciseCard(exercise: Exercise, children: view()) {
  live judged = exercise.verdict()

  <Stamped score={@judged.score}>
    <dl>
      if @judged.sightings().first() is some(seen) {
        <div><dt>"Kind"</dt><dd>{seen.kind.label}</dd></div>
        <div><dt>"Position"</dt><dd>"{seen.zone.label} of the line"</dd></div>
      }
      if exercise.was_tutor_asked { <div><dt>"Tutor"</dt><dd>"Asked"</dd></div> }
      <div class="total"><dt>"This exercise"</dt><dd>{grade_text(exercise.earned())}</dd></div>
    </dl>
    children()
  </Stamped>
}
