import ./dossier { Sighting }
import ./samples { every_subject }
import ./slips { Kind }
import ./typeset { Zone }

// Signs every exercise, each of which is set on the paper that's given for it.
fn signed_unread(seed: Int, subject: Subject, papers: [Paper]) -> Lesson {
  var lesson = Lesson(seed, subject, papers[0], Dossier {})
  for paper in papers[1..] + [:wide] {
    _ = lesson.hand_in()
    lesson.advance(paper)
  }

  lesson
}

fn expect_true_to(subject: Subject, lesson: Lesson) {
  expect lesson.stage is :over
  expect Set.of(lesson.handed_in.map(it => it.passage().clause.text)).size == 10

  seen = lesson.handed_in.map(it => it.verdict().sightings())
  altered = seen.count(it => it.size == 1)
  expect 6 <= altered <= 8 and seen.count(it => it.is_empty()) == 10 - altered
  expect lesson.grade() == 2 * (10 - altered) and lesson.incidents().size == altered
  for it in seen.flatten() {
    expect it.kind == (subject.kind else it.kind) and it.zone == (subject.zone else it.zone)
  }
}

test "every subject makes a true lesson on either paper" {
  (subject, paper) = (each(every_subject), each(Paper.all))
  for seed in 0..5 {
    expect_true_to(subject, signed_unread(seed, subject, [paper].repeat(10)))
  }
}

test "a lesson keeps to its subject if the paper changes" (
  seed: u32,
  subject: Subject,
  papers: [Paper; 10],
) {
  lesson = signed_unread(seed, subject, papers)
  expect_true_to(subject, lesson)
  expect lesson.handed_in.map(it => it.paper()) == papers.list()
}

test "three doubled words at the end of a line straddle a break" (seed: u32, papers: [Paper; 10]) {
  lesson = signed_unread(seed, Subject { kind: :doubled_word, zone: :end }, papers)
  expect lesson.handed_in.count(it => it.has_straddler()) >= 3
}

fn plans(subject: Subject, dossier: Dossier) -> List<List<Task>> {
  var rng = random.new(1)
  List.filled_by(300, _ => plan_tasks(subject, dossier, edit rng))
}

test "two, three or four are clean, and each of the ten is as likely to be" {
  drawn = plans(Subject { kind: :doubled_word, zone: :end }, Dossier {})
  for count in 2..=4 {
    expect 75 <= drawn.count(it => it.count(t => t.is_clean) == count) <= 125
  }

  for i in 0..10 { expect 65 <= drawn.count(it => it[i].is_clean) <= 115 }

  // Nor does being set around a line break make a pair any less likely to be clean.
  straddlers = drawn.flatten().filter(it => it.aim.must_straddle)
  expect 26 <= 100 * straddlers.count(it => it.is_clean) / straddlers.size <= 34
}

test "what's left open is drawn by the dossier's odds, and what's chosen isn't" {
  sightings = [Sighting { kind: :dropped_word, zone: :start, was_missed: true }].repeat(4)
  dossier = Dossier { sightings }

  // The weights are 950 for what was missed, and 350 for each of the others.
  aims = plans(Subject { zone: :end }, dossier).flatten().map(it => it.aim)
  expect aims.all(it => it.zone == :end)
  for kind in Kind.all {
    expected = 3000 * (if kind == :dropped_word { 950 } else { 350 }) / 2350
    expect (aims.count(it => it.kind == kind) - expected).abs() < 80
  }

  commas = plans(Subject { kind: :comma }, dossier).flatten().map(it => it.aim)
  expect commas.all(it => it.kind == :comma)
  for zone in Zone.all {
    expected = 3000 * (if zone == :start { 950 } else { 350 }) / 1650
    expect (commas.count(it => it.zone == zone) - expected).abs() < 80
  }
}

test "a step that comes twice, or at the wrong stage, does nothing" {
  var lesson = Lesson(1, Subject {}, :wide, Dossier {})
  for number in 1..=10 {
    opening = copy lesson.stage
    lesson.advance(:narrow)
    expect lesson.stage == opening and lesson.exercise_number() == number

    expect lesson.hand_in() == (number == 10)
    expect not lesson.hand_in()
    lesson.toggle(Mark { side: :left, place: 1 })
    lesson.ask_tutor()
    expect lesson.exercise_number() == number and :reading(lesson.handed_in[number - 1]) == opening
    lesson.advance(:wide)
  }

  expect lesson.stage is :over and not lesson.hand_in()
}

// The first exercise from each of these seeds once had “count”, “counts” or “counted” without its
// o.
test "a lesson on dropped letters is dealt in full, with no obscenity" {
  subject = Subject { kind: :dropped_letter }
  lesson = signed_unread(each(1288, 360, 828), subject, [Paper.wide].repeat(10))
  expect_true_to(subject, lesson)
  for exercise in lesson.handed_in {
    for side in article.Side.all {
      expect not exercise.passage().article.words(side).any(it => it.text.starts_with("cunt"))
    }
  }
}
