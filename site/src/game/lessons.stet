// What the player can do at night school.
import ../rules/lesson { Lesson }
import ../rules/marking { Mark }
import ../rules/subject { Subject }
import ./dealing { draw_seed, paper_for_window }
import ./records
import ./session

pub fn choose_subject() { session.act(() => session.take_up(:choosing_subject)) }

pub fn begin(subject: Subject) {
  session.act(() => {
    session.take_up(:lesson(Lesson(draw_seed(), subject, paper_for_window(), records.dossier)))
  })
}

pub fn toggle(mark: Mark) { study(lesson => lesson.toggle(mark)) }

pub fn ask_tutor() { study(lesson => lesson.ask_tutor()) }

pub fn hand_in() {
  session.act(() => {
    was_last = session.edit_lesson(lesson => lesson.hand_in()) else return
    if was_last and session.business is :lesson(lesson) { records.add(:finished_lesson(lesson)) }
  })
}

pub fn advance() { study(lesson => lesson.advance(paper_for_window())) }

pub fn ask_to_leave() { session.ask_to_quit(:leave_lesson) }

fn study(change: fn(edit Lesson)) { session.act(() => session.edit_lesson(change)) }
