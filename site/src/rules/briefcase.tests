import ./article { Article }
import ./clauses
import ./dossier { Dossier }
import ./marking { Mark }
import ./puns
import ./samples
import ./slips
import ./subject { Subject }
import ./summit { Pace }

fn reloaded(summit: Summit, is_clock_running: Bool = false) -> Summit? {
  unpack_summit(try pack_summit(summit, "a tab", is_clock_running: is_clock_running))
}

fn expect_alike(a: Summit, b: Summit) {
  expect a.title == b.title and a.pace == b.pace and a.stage == b.stage and a.verdicts == b.verdicts
}

test "a summit that's reloaded at every stage goes just like one that never is" (
  seed: u32,
  pace: Pace,
  rounds: [(Paper, Side, u8, u16); 6],
) {
  var dossier = Dossier {}
  var steady = Summit(seed, pace, :wide, dossier)
  var restless = copy steady
  for (paper, side, place, ms) in rounds {
    mark = Mark { side, place: place % 16 }
    steady.toggle(1, mark)
    steady.spend(ms)
    restless.toggle(1, mark)
    restless.spend(ms)
    restless = reloaded(restless) else panic("a draft comes back")
    expect_alike(restless, steady)

    dossier.record(steady.hand_in())
    _ = restless.hand_in()
    restless = reloaded(restless) else panic("a review comes back")
    expect_alike(restless, steady)

    steady.advance(paper, dossier)
    restless.advance(paper, dossier)
  }

  expect pack_summit(restless, "a tab") is none
}

test "a running clock comes back a quarter of a second short, or at zero" {
  (left_ms, restored_ms) = each((36_000, 35_750), (251, 1), (1, 0))
  var summit = Summit(1, :crisis, :wide, Dossier {})
  summit.spend(36_000 - left_ms)
  expect reloaded(summit, is_clock_running: true)?.stage is some(:reading(desk))
    and desk.left_ms == restored_ms
}

fn packed_second_draft() -> Text {
  var summit = Summit(1, :brisk, :wide, Dossier {})
  _ = summit.hand_in()
  summit.advance(:wide, Dossier {})
  summit.spend(5000)
  pack_summit(summit, "a tab") else panic("it isn't over")
}

test "nonsense isn't a summit" {
  expect unpack_summit(each("", "goats", "null", "[]", `{}`, `{"summit":{},"seal":0}`)) is none
  expect unpack_summit(packed_second_draft().first_bytes(4000)) is none
}

test "a summit that has been changed is refused, even if it could be played" {
  (found, changed) = each(
    (`"left_ms":65000`, `"left_ms":66000`),
    (`"left_ms":65000`, `"left_ms":-1`),
    (`"percent_left":100`, `"percent_left":99`),
    (`"caught":0`, `"caught":1`),
    (`"brisk"`, `"leisurely"`),
    (`"new_wide"`, `"new_narrow"`),
    (`"new_wide"`, `"wide"`),
    (`"the",`, `"thee",`),
    (`"deck":[`, `"deck":[],"rest":[`),
  )
  text = packed_second_draft()
  expect text.contains(found) and unpack_summit(text) is not none
  expect unpack_summit(text.replace(found, changed)) is none
}

test "the seal covers where a word was divided" {
  article = Article("Any gull in flight above the ferry is a passenger, and owes 16 pence.")
  passages = [Passage { ..samples.grazing([]), article }]
  expect line_lengths(:narrow, passages) == " 6 6 2 10-6 5"
  expect line_lengths(:undivided_narrow, passages) == " 6 6 2 9 5"
}

test "the first 24 clauses have just the puns that they had, so a review that was saved still opens" {
  first_stock = clauses.stock.chunks(16).list().flat_map(pile => pile[..8].list())
  words = first_stock.flat_map(it => it.text.words().list().map(word => Text(slips.bare(word))))
  expect puns.all.filter(it => words.has(it.meant)).map(it => it.meant).join(" ")
    == "beard bleating boat bridge coat crowns feast flat flight friends graze horse salmon songs "
      + "stream three tide Whales"
}

fn reloaded_lesson(lesson: Lesson) -> Lesson {
  unpack_lesson(pack_lesson(lesson) else panic("it isn't over")) else panic("it comes back")
}

test "a lesson that's reloaded at every stage goes just like one that never is" (
  seed: u32,
  subject: Subject,
  rounds: [(Paper, Side, u8, Bool); 10],
) {
  set_time_limit(2m)

  var steady = Lesson(seed, subject, :wide, Dossier {})
  var restless = copy steady
  for (paper, side, place, is_helped) in rounds {
    mark = Mark { side, place: place % 16 }
    steady.toggle(mark)
    restless.toggle(mark)
    if is_helped {
      steady.ask_tutor()
      restless.ask_tutor()
    }

    restless = reloaded_lesson(restless)
    expect restless.stage == steady.stage and restless.hand_in() == steady.hand_in()
    restless = reloaded_lesson(restless)
    expect restless.stage == steady.stage and restless.handed_in == steady.handed_in
    steady.advance(paper)
    restless.advance(paper)
  }

  expect restless.seed == seed and restless.subject == subject and pack_lesson(restless) is none
}

fn packed_hint() -> Text {
  var lesson = Lesson(1, Subject { kind: :comma }, :wide, Dossier {})
  lesson.ask_tutor()
  pack_lesson(lesson) else panic("it isn't over")
}

test "a lesson that has been changed is refused, even if it could be played" {
  (found, changed) = each(
    (`"was_tutor_asked":true`, `"was_tutor_asked":false`),
    (`"subject":{"kind":"comma"}`, `"subject":{}`),
    (`"seed":1`, `"seed":2`),
    (`"agreed":["`, `"agreed":["Baa`),
    (`"plan":[`, `"plan":[],"rest":[`),
  )
  text = packed_hint()
  expect text.contains(found) and unpack_lesson(text) is not none
  expect unpack_lesson(text.replace(found, changed)) is none
}

test "a lesson is never taken for a summit, nor a summit or nonsense for a lesson" {
  expect unpack_summit(packed_hint()) is none
  expect unpack_lesson(each(packed_second_draft(), "", "goats", `{"lesson":{},"seal":0}`)) is none
}
