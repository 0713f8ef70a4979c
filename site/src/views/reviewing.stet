// The screen that follows a draft or an exercise, and shows what came of it.
import icons { Icon }
import ../game/lessons
import ../game/records
import ../game/summits
import ../rules/lesson { Lesson }
import ../rules/summit { Summit }
import ../rules/verdict { Verdict }
import ./blind_spots
import ./corrections { Corrections }
import ./newspaper { Newspaper }
import ./scorecard { ExerciseCard, Scorecard }
import ./strait { Strait }

const time_to_notice = 1s

pub view Reviewing(summit: Summit) {
  // If the clock ended the draft, the next click may still be meant for one of its words.
  var is_unexpected = summit.verdicts.last()?.score.ending == :timed_out

  task let_the_player_notice {
    await sleep(time_to_notice)
    @is_unexpected = false
  }

  verdict = summit.verdicts.last() else return

  <main class.unexpected={@is_unexpected}>
    <div class="report">
      <div class="stack">
        <Scorecard score={verdict.score}>
          <button class="seal" on.click={summits.advance()}>
            if summit.is_complete() { "Close the summit" } else { "Next draft" }
            <Icon name={icons.arrow_right}/>
          </button>
        </Scorecard>
        if not summit.is_complete() {
          <p class="outlook">{blind_spots.outlook(records.dossier)}</p>
        }
        <blind_spots.DossierButton/>
      </div>
      <Newspaper verdict={verdict} edition={summit.draft_number()}>
        <Strait troubles={summit.incidents().map(it => it.topic)}/>
      </Newspaper>
    </div>
    <Corrected verdict={verdict} on.advance={summits.advance()}/>
  </main>
}

pub view ReviewingExercise(lesson: Lesson) {
  exercise = lesson.handed_in.last() else return
  verdict = exercise.verdict()

  <main>
    <div class="report">
      <ExerciseCard exercise={exercise}>
        <button class="seal" on.click={lessons.advance()}>
          if lesson.is_complete() { "See your grade" } else { "Next exercise" }
          <Icon name={icons.arrow_right}/>
        </button>
      </ExerciseCard>
      <Newspaper verdict={verdict} edition={lesson.exercise_number()}>
        <Strait troubles={lesson.incidents().map(it => it.topic)}/>
      </Newspaper>
    </div>
    <Corrected verdict={verdict} on.advance={lessons.advance()}/>
  </main>
}

view Corrected(verdict: Verdict, on.advance) {
  <h2>"The copies, corrected"</h2>
  <Corrections verdict={verdict}/>
  <button class="chalk onward" on.click={on.advance()}>
    "Carry on" <Icon name={icons.arrow_right}/>
  </button>
}
