// There's one summit, and only the tab that was used last can have its copies in sight.
import test_tabs { css, open_tab, wait }
import ./device { open_saved, sighting_count }
import ./player { copies, dial_ms, differences, is_in_recess, open_summit, points, submit, word_at }
import ./views/figures { points_text }

with test_tabs

test "a draft that's open in two tabs can be handed in from one, and counts once" {
  first = open_summit()
  var count = 0

  // It needs a second draft that has alterations.
  loop {
    count = differences(first).size
    submit(first)
    first.click("Next draft")
    if not differences(first).is_empty() { break }
    for key in ["summit", "dossier"] { first.store(:local, key, none) }
    first.click("Open the summit")
  }

  count += differences(first).size
  lines = copies(first)
  second = open_tab("/")
  expect is_in_recess(first) and is_in_recess(second)

  (earlier, later) = each((first, second), (second, first))
  earlier.click("Resume")
  later.click("Resume")
  expect is_in_recess(earlier) and copies(later) == lines
  for tab in [earlier, later, earlier] { tab.press("ctrl+enter") }
  for tab in [first, second] {
    expect tab.is_visible("Signed in error") and tab.is_visible("Draft 2 of 6")
    expect points(tab) == points_text(-50 * count) and sighting_count(tab) == count
  }
}

test "time runs out once, however many tabs are open" {
  set_time_limit(2m)

  first = open_summit()
  count = differences(first).size
  tabs = [first, open_tab("/"), open_tab("/")]
  for tab in tabs { tab.click("Resume") }
  wait(2m)
  for tab in tabs {
    expect tab.is_visible("Out of time") and sighting_count(tab) == count
  }
}

test "going from window to window between ticks keeps the marks, and gains no time" {
  tabs = [open_summit(), open_tab("/")]
  for turn in 0..10 {
    tab = tabs[turn % 2]
    tab.click("Resume")
    tab.click(word_at(tab, "left", 0, turn))
    wait(90ms)
  }

  left_ms = dial_ms(tabs[0], 70_000) else panic("it's in recess")
  expect 0 <= 70_000 - 10 * 90 - left_ms <= 10 * 250
  expect tabs[1].is_visible("Send back with 10 marks")
}

test "leaving or closing the other tab doesn't disturb the one that's being read" {
  idle = open_summit()
  idle.click("Pause")
  tab = open_tab("/")
  tab.click("Resume")
  idle.hide()
  wait(1s)
  idle.close()
  wait(1s)
  expect tab.is_visible(css(".sheet")) and dial_ms(tab, 70_000) == 68_000
}

test "a question about abandoning goes if another tab plays on, and a yes ends it in every tab" {
  first = open_summit()
  second = open_tab("/")
  second.click("Abandon the summit")
  first.click("Resume")
  expect is_in_recess(second) and not second.is_visible("Abandon it")

  second.click("Abandon the summit")
  wait(5m)
  expect is_in_recess(first)
  second.click("Abandon it")
  expect first.is_visible("Open the summit") and second.is_visible("Open the summit")
}

test "a tab that slept through another's play catches up, and overwrites nothing" {
  ahead = open_tab("/", browser: "elsewhere")
  ahead.click("Open the summit")
  submit(ahead)
  ahead.click("Next draft")
  submit(ahead)
  saved = ahead.stored(:local, "summit")

  steps: List<Text> = [
    "Open the summit", "They agree: sign", "Next draft", "Pause", "Resume", "Pause",
    "Abandon the summit", "Abandon it",
  ]
  late = each(0..steps.size)
  tab = open_tab("/")
  for step in steps[..late] { tab.click(step) }
  known = sighting_count(tab)
  tab.store(:local, "summit", saved, is_heard: false)
  tab.click(steps[late])

  expect tab.stored(:local, "summit") == saved and sighting_count(tab) == known
  expect copies(tab) == copies(ahead) and points(tab) == points(ahead)
}

test "a draft isn't judged twice when the browser has stopped saving" {
  first = open_summit()
  second = open_tab("/")
  first.set_storage_full(true)
  first.click("Resume")
  submit(first)
  expect first.is_visible("Signed in error") and second.is_visible("Open the summit")
}

test "of two tabs that resume at the same instant, the one whose save lands first gives way" {
  tab = open_summit()
  tab.click("Pause")

  // Neither sees the other's save before it makes its own, so the rival has storage to itself.
  rival = open_saved(tab.stored(:local, "summit"))
  tab.click("Resume")
  rival.click("Resume")
  tab.store(:local, "summit", rival.stored(:local, "summit"))
  expect is_in_recess(tab)
}
