// The tutor, who can be asked once in each exercise.
import icons { Icon }
import ../game/lessons
import ../rules/exercise { Exercise }
import ../rules/slips { bare }
import ./sprites

pub view Portrait() {
  <svg class="portrait" viewBox="-50 -116 100 100" aria-hidden="true"><sprites.Tutor/></svg>
}

pub view Consultation(exercise: Exercise) {
  <section class="tutor" aria-label="The tutor">
    <Portrait/>
    <p role="status">
      if exercise.hint() is some(run) {
        agreed = exercise.passage().article.agreed
        "Read from “{bare(agreed[run.first])}” (word {run.first + 1}) "
        "to “{bare(agreed[run.last])}” (word {run.last + 1}). "
        "If there's anything to find, it's there."
      } else {
        "I can narrow it down to eight words. My fee is half the mark."
      }
    </p>
    // It isn't `disabled`, which would take the focus from someone who's using the keys.
    <button class="chalk" aria-disabled={exercise.was_tutor_asked} on.click={lessons.ask_tutor()}>
      <Icon name={icons.lamp_desk}/> "Ask the tutor"
    </button>
  </section>
}
