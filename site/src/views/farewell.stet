// The last screen: the player's new posting, the minutes of the summit and their blind spots.
import fields
import extra/data_table
import ../game/lessons
import ../game/records
import ../game/session
import ../game/summits
import ../rules/career
import ../rules/summit { Summit }
import ../rules/verdict { Verdict }
import ./blind_spots { BlindSpots }
import ./figures { points_text }
import ./strait { Strait }

pub view Farewell(summit: Summit) {
  live incidents = summit.incidents()

  <main>
    <section class="paper posting">
      <Strait troubles={@incidents.map(it => it.topic)}/>
      <Appointment summit={summit}/>
    </section>
    <section class="paper stack">
      <h2>"The minutes"</h2>
      <Minutes verdicts={summit.verdicts}/>
      if not @incidents.is_empty() {
        <h2>"History will remember"</h2>
        <ul class="headlines">
          for i, incident in @incidents key i { <li>{incident.report.headline}</li> }
        </ul>
      }
    </section>
    <section class="paper stack">
      <h2>"The typists' dossier on you"</h2>
      <BlindSpots dossier={records.dossier}/>
    </section>
  </main>
}

view Appointment(summit: Summit) {
  live posting = career.posting_for(summit.caught(), summit.missed(), summit.false_alarms())
  live total = summit.caught() + summit.missed()

  <div class="appointment">
    <div>
      <p class="inscription">"The summit is closed. You are hereby appointed"</p>
      <h2 class="title" tabindex="-1" autofocus>{@posting.title}</h2>
      <p><i>{@posting.citation}</i></p>
      <p class="summary">
        "You caught {summit.caught()} of {@total.with_noun("alteration", "alterations")}, "
        "for {points_text(summit.points())} points. "
        {standing(summit.points(), records.bests.at(summit.pace))}
      </p>
    </div>
    <div class="stack">
      <button class="seal" on.click={summits.begin()}>"Open another summit"</button>
      <button on.click={session.go_to_first_screen()}>"Change the pace"</button>
      <button on.click={lessons.choose_subject()}>"Night school"</button>
    </div>
  </div>
}

fn standing(points: Int, best_at_pace: Int?) -> Text {
  if best_at_pace is some(best) and best > points {
    "Your best at this pace is {points_text(best)}."
  } else if points > 0 {
    "That's your best at this pace."
  } else {
    "The only way is up."
  }
}

pub data Minute { draft: Int, caught: Int, missed: Int, false_alarms: Int, points: Int }
pub Minute is fields.Fields

fn minute(draft: Int, verdict: Verdict) -> Minute {
  score = verdict.score
  Minute {
    draft,
    caught: score.caught,
    missed: score.missed,
    false_alarms: score.false_alarms,
    points: score.points(),
  }
}

fn figure_column(field: Str, label: Str) -> data_table.Column {
  data_table.column(field, label, sortable: false, numeric: true)
}

view Minutes(verdicts: List<Verdict>) {
  live rows = List.filled_by(verdicts.size, i => minute(i + 1, verdicts[i]))
  live columns = [
    figure_column("draft", "Draft"),
    figure_column("caught", "Caught"),
    figure_column("missed", "Missed"),
    figure_column("false_alarms", "False alarms"),
    figure_column("points", "Points"),
  ]
  live table = data_table.table(@rows, row => "{row.draft}", @columns)

  <data_table.Table table={@table} label="The minutes" cards={false}>
    view cell(row, field) {
      if field == "points" { {points_text(row.points)} } else { {@table.cell_text(row, field)} }
    }
  </data_table.Table>
}
