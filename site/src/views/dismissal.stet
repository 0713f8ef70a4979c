// The last screen of a lesson.
import ../game
import ../rules/lesson { Lesson, exercise_count }
import ./figures { grade_text }
import ./grades { Grades }

pub view Dismissal(lesson: Lesson) {
  <main>
    <section class="paper result">
      <h2 class="grade" tabindex="-1" autofocus>
        "{grade_text(lesson.grade())} out of {exercise_count}"
      </h2>
      <div class="stack">
        <button class="seal" on.click={game.begin_lesson(lesson.subject)}>
          "Same subject again"
        </button>
        <button on.click={game.go_to_school()}>"Another subject"</button>
        <button on.click={game.walk_out()}>"First screen"</button>
      </div>
    </section>
    <Grades subject={lesson.subject}/>
  </main>
}
