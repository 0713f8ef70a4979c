// The screen that follows a draft or an exercise, and shows what came of it.
import icons { Icon }
import ../game/lessons
import ../game/records
import ../game/summits
import ../rules/incidents { Incident }
import ../rules/lesson { Lesson }
import ../rules/summit { Summit }
import ../rules/verdict { Verdict }
import ./blind_spots
import ./corrections { Corrections }
import ./newspaper { Newspaper }
import ./scorecard { ExerciseCard, Scorecard }
import ./strait { Strait }

const time_to_notice = 1s

pub view Reviewing(summit: Summit) {
  // If the clock ended the draft, the next click may still be meant for one of its words.
  var is_unexpected = summit.verdicts.last()?.score.ending == :timed_out

  task let_the_player_notice {
    await sleep(time_to_notice)
    @is_unexpected = false
  }

  verdict = summit.verdicts.last() else return

  <ReviewFrame
    verdict={verdict}
    edition={summit.draft_number()}
    incidents={summit.incidents()}
    is_unexpected={@is_unexpected}
    on.advance={summits.advance()}
  >
    <div class="stack">
      <Scorecard score={verdict.score}>
        <Next
          label={if summit.is_complete() { "Close the summit" } else { "Next draft" }}
          on.advance={summits.advance()}
        />
      </Scorecard>
      if not summit.is_complete() {
        <p class="outlook">{blind_spots.outlook(records.dossier)}</p>
      }
      <blind_spots.DossierButton/>
    </div>
  </ReviewFrame>
}

pub view ReviewingExercise(lesson: Lesson) {
  exercise = lesson.handed_in.last() else return

  <ReviewFrame
    verdict={exercise.verdict()}
    edition={lesson.exercise_number()}
    incidents={lesson.incidents()}
    on.advance={lessons.advance()}
  >
    <ExerciseCard exercise={exercise}>
      <Next
        label={if lesson.is_complete() { "See your grade" } else { "Next exercise" }}
        on.advance={lessons.advance()}
      />
    </ExerciseCard>
  </ReviewFrame>
}

// `incidents` are all that there have been so far, and the children go beside the newspaper.
view ReviewFrame(
  verdict: Verdict,
  edition: Int,
  incidents: List<Incident>,
  is_unexpected: Bool = false,
  on.advance,
  children: view(),
) {
  <main class.unexpected={is_unexpected}>
    <div class="report">
      children()
      <Newspaper verdict={verdict} edition={edition}>
        <Strait troubles={incidents.map(it => it.topic)}/>
      </Newspaper>
    </div>
    <h2>"The copies, corrected"</h2>
    <Corrections verdict={verdict}/>
    <button class="chalk onward" on.click={on.advance()}>
      "Carry on" <Icon name={icons.arrow_right}/>
    </button>
  </main>
}

view Next(label: Str, on.advance) {
  <button class="seal" on.click={on.advance()}>{label} <Icon name={icons.arrow_right}/></button>
}
