// Lessons at night school, from picking a subject to the grade.
import test_tabs { BrowserTab, css, open_tab, wait }
import ./device { open_sized, store_dossier }
import ./player { differences, sign_unread, submit, word_at, words }
import ./pupil { finish, get_right, grade, open_lesson, pick, records, skip_clean }
import ./rules/clauses
import ./rules/dossier { Sighting }
import ./rules/samples { every_subject }
import ./rules/typeset { Zone }

with test_tabs

fn chosen(tab: BrowserTab) -> List<Text> { tab.texts(css("label:has(:checked) b")) }

const blind_spot = [Sighting { kind: :doubled_word, zone: :end, was_missed: true }].repeat(4)

// Whether a word ends one line of this copy and begins the next, and is in the other copy once.
fn has_straddler(tab: BrowserTab, side: Str, other: Str) -> Bool {
  (own, others) = (words(tab, side, 0), words(tab, other, 0))
  var at = 0
  for line in 1..tab.count(css(".sheet.{side} .line")) {
    pieces = tab.texts(css(".sheet.{side} .line:nth-of-type({line}) .word"))
    at += pieces.count(it => not it.ends_with("-"))
    if pieces[pieces.size - 1].ends_with("-") { continue }
    if own[at - 1] == own[at] and own[..at] + own[at + 1..] == others { return true }
  }

  false
}

test "with an empty dossier, both choices are left open" {
  tab = open_tab("/")
  tab.click("Night school")
  expect chosen(tab) == ["Any kind", "Anywhere"]
  tab.click("First screen")
  expect tab.is_visible("Open the summit")
}

test "school opens on the weak spot, and three doubled words straddle a line break" {
  tab = open_tab("/")
  store_dossier(tab, blind_spot)
  tab.click("Night school")
  expect chosen(tab) == ["Doubled words", "End"]
  tab.click("Begin the lesson")
  expect tab.texts(css("h1")) == ["Doubled words at the end of a line"]

  var straddlers = 0
  for _ in 0..10 {
    straddlers += Int(has_straddler(tab, "left", "right") or has_straddler(tab, "right", "left"))
    get_right(tab, 1)
  }

  expect straddlers >= 3 and grade(tab) == ["10 out of 10"]
}

test "a dossier that names only a kind leaves the position open, on the way from a summit" {
  tab = player.open_summit()
  sign_unread(tab, 6)
  sightings = Zone.all.map(zone => Sighting { kind: :comma, zone, was_missed: true })
  store_dossier(tab, sightings)
  tab.click("Night school")
  expect chosen(tab) == ["Changed commas", "Anywhere"]
}

table note_on(kind: Str) -> Str {
  "Changed commas"  => " comma "
  "Doubled words"   => "” was typed twice"
  "Dropped letters" => "” became “"
  "Dropped words"   => "” was left out"
  else              => " became "
}

// The stock clause that has the most words in common with the article.
fn clause_shown(tab: BrowserTab) -> Size {
  shown = Set.of(words(tab, "left", 0))
  clauses.stock.find_max_by(it => Set.of(it.text.words().list()).count(word => shown.has(word)))
    else panic("there are clauses in stock")
}

test "signing a whole lesson, in any subject and window, earns just the clean pairs" {
  set_time_limit(10m)

  (subject, width) = (each(every_subject), each(1280, 390))
  tab = open_sized(width, 800)
  store_dossier(tab, blind_spot)
  tab.store(:local, "bests", `{"points":{"brisk":900}}`)
  tab.store(:local, "pace", `"crisis"`)
  before = records(tab)
  tab.reload()
  pick(tab, subject.kind?.label else "Any kind", subject.zone?.label else "Anywhere")
  tab.click("Begin the lesson")

  var altered = 0, used = Set<Size>()
  for number in 1..=10 {
    expect tab.is_visible("Exercise {number} of 10")
    count = differences(tab).size
    used.add(clause_shown(tab))
    submit(tab)
    notes = tab.texts(css(".notes li"))
    expect count <= 1 and notes.size == count and tab.count(css(".incident")) == count
    expect tab.count(css(".quiet")) == 1 - count
    if notes.first() is some(note) {
      [kind, position, _] = tab.texts(css(".scorecard dd")) else panic("it has three lines")
      expect kind == (subject.kind?.label else kind) and note.contains(note_on(kind))
      expect position.starts_with(subject.zone?.label else "")
      expect note.starts_with("Missed.") and note.ends_with("({position.lower_ascii()})")
    }

    altered += count
    tab.click(if number < 10 { "Next exercise" } else { "See your grade" })
  }

  expect used.size == 10 and 6 <= altered <= 8 and grade(tab) == ["{10 - altered} out of 10"]
  expect records(tab) == before
}

test "a dropped word is caught from either side in either copy, however long it takes" {
  tab = open_lesson(kind: "Dropped words")
  for (is_before, is_after, delay) in [
    (true, false, 0s),
    (false, true, 0s),
    (true, true, 0s),
    (true, false, 1h),
  ] {
    skip_clean(tab)
    [gap] = differences(tab) else panic("there's one")
    is_in_right = words(tab, "right", 0).size > words(tab, "left", 0).size
    wait(delay)
    if is_before { tab.click(word_at(tab, "left", 0, gap.left - 1)) }
    if is_after {
      tab.click(word_at(tab, "right", 0, gap.right + Int(is_in_right)))
    }

    expect finish(tab) == "1"
  }
}

test "an exercise can be done from the keyboard, and has no clock or recess" {
  tab = open_lesson()
  skip_clean(tab)
  tab.press("p")
  tab.hide()
  tab.show()
  expect tab.count(css("[role=timer], dialog")) == 0

  tab.press("tab")
  for _ in 0..differences(tab)[0].left { tab.press("right") }
  tab.press("space")
  tab.press("ctrl+enter")
  tab.press("ctrl+enter")
  expect tab.texts(css(".stamp")) == ["Well spotted"] and tab.is_focused(css(".stamp"))
}

test "the last screen offers the same subject, another subject or the first screen" {
  (button, heading) = each(
    ("Same subject again", "Swapped digits at the start of a line"),
    ("Another subject", "Night school"),
    ("First screen", "One Comma, Apart"),
  )
  tab = open_lesson(kind: "Swapped digits", position: "Start")
  get_right(tab, 10)
  tab.click(button)
  expect tab.texts(css("h1")) == [heading]
  expect tab.is_visible("Exercise 1 of 10") == (button == "Same subject again")
}

test "the blackboard has an example of the kind that's picked, and then a stroke for each exercise" {
  tab = open_tab("/")
  pick(tab, "Dropped letters", "Anywhere")
  expect tab.texts(css(".chalked text"))
    == ["The navy guards the coast.", "The navy guards the coat."]
  tab.click("Begin the lesson")
  pupil.earn(tab, 13)
  expect [2, 1, 0].map(halves => tab.count(css(".chalked .stroke-{halves}"))) == [6, 1, 3]
}
