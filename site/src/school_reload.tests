// A lesson outlasts a reload, every tab shows it, and neither gains the pupil anything.
import test_tabs { BrowserTab, css, open_tab }
import ./device { open_sized }
import ./player {
  copies, is_in_recess, is_narrow, mark_all, open_summit, raise_false_alarm, sign_unread, submit,
}
import ./pupil { card, earn, finish, get_right, grade, is_clean, lit, open_lesson, pick, records }

with test_tabs

fn exercise_shown(tab: BrowserTab) -> List<List<Text>> {
  marked = tab.texts(css("[aria-pressed=true]"))
  [tab.texts(css("h1, .round, .tutor p")), copies(tab), lit(tab, "left"), lit(tab, "right"), marked]
}

// Goes to the card from the first screen.
fn saved_grades(tab: BrowserTab) -> List<Text> {
  pick(tab, "Any kind", "Anywhere")
  card(tab)
}

test "an exercise comes back in a narrow window as it was, and the next is on narrow paper" {
  first = open_sized(1280, 800)
  first.click("Night school")
  first.click("Begin the lesson")
  get_right(first, 3)
  while is_clean(first) {
    get_right(first, 7)
    first.click("Same subject again")
    get_right(first, 3)
  }

  mark_all(first, "right")
  first.click("Ask the tutor")
  shown = exercise_shown(first)
  first.close()

  tab = open_sized(390, 800)
  expect exercise_shown(tab) == shown and tab.is_visible("Exercise 4 of 10") and not is_narrow(tab)
  expect tab.is_disabled("Ask the tutor") and tab.is_visible("Send back with 1 mark")
  expect finish(tab) == "½" and is_narrow(tab)
}

test "a lesson that's reloaded after every step gives no second try and no free hint" {
  set_time_limit(2m)

  tab = open_lesson()
  for number in 1..=10 {
    if number % 2 == 0 { tab.click("Ask the tutor") }
    if number <= 7 { mark_all(tab, "left") } else { raise_false_alarm(tab) }
    shown = exercise_shown(tab)
    tab.reload()
    expect exercise_shown(tab) == shown

    submit(tab)
    review = tab.screen()
    tab.reload()
    expect tab.screen() == review
    tab.click("Carry on")
  }

  expect grade(tab) == ["5½ out of 10"]
  tab.reload()
  expect saved_grades(tab) == ["5½"] and records(tab) == [none, none, none]
}

test "the tenth exercise is handed in from two tabs, and the card gains one grade" {
  first = open_lesson()
  get_right(first, 9)
  second = open_tab("/")
  mark_all(first, "left")
  second.click("Ask the tutor")
  expect exercise_shown(first) == exercise_shown(second) and first.is_disabled("Ask the tutor")

  (earlier, later) = each((first, second), (second, first))
  for tab in [earlier, later, earlier] { tab.press("ctrl+enter") }
  for _ in 0..3 {
    later.reload()
    expect later.is_visible("See your grade") and not later.is_visible("Leave the lesson")
  }

  later.click("See your grade")
  expect card(later) == ["9½"] and saved_grades(earlier) == ["9½"]
}

test "a lesson gets no second grade, even if a slower tab's save puts its last exercise back" {
  tab = open_lesson()
  get_right(tab, 9)
  unjudged = tab.stored(:local, "summit")
  raise_false_alarm(tab)
  submit(tab)
  tab.store(:local, "summit", unjudged)
  get_right(tab, 1)
  expect card(tab) == ["9"]
}

test "a tab that slept through another's lesson catches up, and overwrites nothing" {
  ahead = open_tab("/", browser: "elsewhere")
  ahead.click("Night school")
  ahead.click("Begin the lesson")
  get_right(ahead, 2)
  ahead.click("Ask the tutor")
  saved = ahead.stored(:local, "summit")

  steps: List<Text> = [
    "Night school", "Begin the lesson", "Ask the tutor", "They agree: sign", "Next exercise",
    "Leave the lesson", "Leave it", "Open the summit",
  ]
  late = each(0..steps.size)
  tab = open_tab("/")
  for step in steps[..late] { tab.click(step) }
  tab.store(:local, "summit", saved, is_heard: false)
  tab.click(steps[late])
  expect tab.stored(:local, "summit") == saved and exercise_shown(tab) == exercise_shown(ahead)
}

test "there's one lesson or one summit at a time, which every tab shows" {
  (first, second) = (open_tab("/"), open_tab("/"))
  first.click("Night school")
  second.click("Open the summit")
  expect is_in_recess(first) and not first.is_visible("Begin the lesson")

  first.click("Abandon the summit")
  first.click("Abandon it")
  first.click("Night school")
  first.click("Begin the lesson")
  expect exercise_shown(second) == exercise_shown(first)
}

test "leaving asks first, and records no grade" {
  tab = open_lesson()
  earn(tab, 6)
  tab.click("Same subject again")
  get_right(tab, 8)
  raise_false_alarm(tab)
  tab.click("Ask the tutor")
  shown = exercise_shown(tab)

  tab.click("Leave the lesson")
  expect tab.has_text(css("dialog"), "It won't be graded")
  tab.press("ctrl+enter")
  if each(false, true) { tab.press("escape") } else { tab.click("Cancel") }
  expect exercise_shown(tab) == shown

  tab.click("Leave the lesson")
  tab.click("Leave it")
  expect tab.is_visible("Open the summit")
  tab.reload()
  expect saved_grades(tab) == ["3"]
}

test "a question about leaving goes if another tab plays on, and a yes ends it in every tab" {
  first = open_lesson()
  second = open_tab("/")
  second.click("Leave the lesson")
  submit(first)
  expect second.is_visible("Next exercise") and not second.is_visible("Leave it")

  second.click("Leave the lesson")
  second.click("Leave it")
  expect first.is_visible("Open the summit") and second.is_visible("Open the summit")
}

test "a saved lesson that's nonsense is dropped, and harms nothing else" {
  tab = open_summit()
  sign_unread(tab, 6)
  pick(tab, "Any kind", "Anywhere")
  before = records(tab)
  tab.click("Begin the lesson")
  earn(tab, 13)
  tab.click("Same subject again")

  tab.store(:local, "summit", "nonsense", is_heard: each(true, false))
  tab.reload()
  expect tab.count(css(".best")) == 1 and records(tab) == before and saved_grades(tab) == ["6½"]
}

test "once the browser stops saving, a reload can't take back a hint" {
  tab = open_lesson()
  tab.set_storage_full(true)
  tab.click("Ask the tutor")
  expect tab.is_disabled("Ask the tutor")
  tab.reload()
  expect tab.is_visible("Open the summit")
}

test "once the browser saves again, the card catches up with the lesson" {
  tab = open_lesson()
  get_right(tab, 9)
  tab.set_storage_full(true)
  mark_all(tab, "left")
  submit(tab)
  tab.set_storage_full(false)
  tab.click("See your grade")
  tab.reload()
  expect saved_grades(tab) == ["10"]
}
