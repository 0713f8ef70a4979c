// The last few grades in each subject at night school.
import json { Json }
import ./exercise { Halves }
import ./lesson { Lesson }
import ./subject { Subject }

pub const grades_kept = 5

// `seed` says which lesson earned the grade.
pub data Entry { seed: Int, grade: Halves }

pub data ReportCard { subjects: Map<Subject, List<Entry>> = Map() }
pub ReportCard is Json

// The oldest is first.
pub fn ReportCard.entries(self, subject: Subject) -> List<Entry> { @subjects.get(subject) else [] }

// A lesson gets one grade, even if two tabs should both finish it.
pub fn ReportCard.record(edit self, lesson: Lesson) {
  spec before = (old self).entries(lesson.subject)
  claim if lesson.handed_in.size < 10 or before.any(it => it.seed == lesson.seed) {
    identical(self, old self)
  } else {
    after = @entries(lesson.subject)
    after.size == min(before.size + 1, 5)
      and (before + [Entry { seed: lesson.seed, grade: lesson.grade() }]).ends_with(after)
  }

  claim every other: Subject {
    other == lesson.subject or @entries(other) == (old self).entries(other)
  }

  var entries = @entries(lesson.subject)
  if not lesson.is_complete() or entries.any(it => it.seed == lesson.seed) { return }
  entries.push(Entry { seed: lesson.seed, grade: lesson.grade() })
  @subjects[lesson.subject] = entries.last_items(grades_kept).list()
}
