import ./dossier { Dossier }
import ./marking { Mark }
import ./samples { every_subject }

// Gets this many exercises right, and raises a false alarm in each of the others.
fn finished(seed: Int, subject: Subject, right: Int) -> Lesson {
  var lesson = Lesson(seed, subject, :wide, Dossier {})
  while lesson.stage is :reading(current) {
    article = current.passage().article
    places = if lesson.handed_in.size < right {
      article.alterations.map(it => it.place)
    } else {
      [0, article.agreed.size - 1]
    }

    for place in places { lesson.toggle(Mark { side: :left, place }) }
    _ = lesson.hand_in()
    lesson.advance(:wide)
  }

  lesson
}

fn grades(card: ReportCard, subject: Subject) -> List<Int> {
  card.entries(subject).map(it => Int(it.grade))
}

test "a subject keeps its last five grades, oldest first, and equal grades both count" {
  var card = ReportCard {}
  for seed, right in [3, 4, 9, 9, 0, 10] { card.record(finished(seed, Subject {}, right)) }
  expect grades(card, Subject {}) == [8, 18, 18, 0, 20]
}

test "each of the 24 subjects has grades of its own, which read back from JSON" {
  var card = ReportCard {}
  for i, subject in every_subject { card.record(finished(1, subject, i % 11)) }
  back = json.decode<ReportCard>(json.encode(card))
  expect every_subject.map(it => grades(back, it)) == List.filled_by(24, i => [2 * (i % 11)].list())
}

test "a lesson gets no grade before it's finished, and no second one after" {
  var card = ReportCard {}
  card.record(Lesson(1, Subject {}, :wide, Dossier {}))
  expect card == ReportCard {}

  for right in [4, 4, 10] { card.record(finished(1, Subject {}, right)) }
  expect grades(card, Subject {}) == [8]
}
