// A summit outlasts a reload or a closed tab.
import json
import test_tabs { BrowserTab, css, open_blank_tab, open_tab, wait }
import ./device { open_saved, open_sized, sighting_count }
import ./player {
  clock, copies, dial_ms, differences, is_in_recess, open_summit, points, submit, word_at,
}
import ./views/figures { points_text }

with test_tabs

test "a draft comes back in recess, just as it was, in a window of another size" {
  first = open_summit()
  first.click(word_at(first, "right", 1, 4))
  (title, lines) = (first.texts(css("h1")), copies(first))
  wait(12.5s)
  first.close()
  wait(10m)

  tab = open_sized(390, 800)
  wait(10m)
  tab.press("ctrl+enter")
  expect is_in_recess(tab)
  tab.click("Resume")
  expect tab.is_visible("Draft 1 of 6") and tab.texts(css("h1")) == title and copies(tab) == lines
  expect tab.attribute(word_at(tab, "right", 1, 4), "aria-pressed") == "true"
  expect tab.count(css("[aria-pressed=true]")) == 1 and clock(tab) == ["0:58"]

  tab.press("p")
  expect is_in_recess(tab)
}

test "glimpses between reloads are charged for, and are always of the same draft" {
  set_time_limit(2m)

  tab = open_summit()
  lines = copies(tab)
  for _ in 0..50 {
    wait(90ms)
    tab.reload()
    tab.click("Resume")
    expect copies(tab) == lines
  }

  expect clock(tab) == ["1:06"] and dial_ms(tab, 70_000) == 65_500
}

test "a page that dies without warning gives no time back, and costs a quarter of a second at most" {
  read_ms = each(0, 99, 100, 12_345)
  tab = open_summit()
  wait(Duration.from_ms(read_ms))

  // The new tab gets just what had been saved, as if the old one had no chance to save more.
  reopened = open_saved(tab.stored(:local, "summit"))
  left_ms = dial_ms(reopened, 70_000) else panic("the draft is back")
  expect 0 <= 70_000 - read_ms - left_ms <= 250
}

test "a draft that comes back with no time left takes no more marks" {
  first = open_summit()
  wait(69.9s)
  tab = open_saved(first.stored(:local, "summit"))
  expect is_in_recess(tab) and clock(tab) == ["0:00"]
  tab.click("Resume")
  tab.click(word_at(tab, "left", 0, 1))
  expect tab.is_visible("Out of time") and tab.count(css(".word.marked")) == 0
}

fn review(tab: BrowserTab) -> List<Text> { tab.texts(css(".scorecard, .newspaper, .sheet")) }

test "a review comes back as it was, and never adds to the dossier again" {
  tab = open_summit()
  while differences(tab).size != 2 {
    tab.click("Pause")
    tab.click("Abandon the summit")
    tab.click("Abandon it")
    tab.click("Open the summit")
  }

  submit(tab)
  shown = review(tab)
  for _ in 0..3 {
    tab.reload()
    expect review(tab) == shown and tab.count(css(".incident")) == 2
    expect points(tab) == "−100" and sighting_count(tab) == 2
  }

  tab.click("Your dossier")
  tab.click("Feed it to a goat")
  tab.click("Feed the goat")
  tab.reload()
  expect review(tab) == shown and sighting_count(tab) == 0
}

test "an abandoned summit stays abandoned, and leaves its sightings but no best" {
  tab = open_summit()
  var count = 0
  for _ in 0..2 {
    count += differences(tab).size
    submit(tab)
    tab.click("Next draft")
  }

  tab.click("Pause")
  tab.click("Abandon the summit")
  wait(1m)
  tab.click("Cancel")
  expect is_in_recess(tab) and clock(tab) == ["1:45"]

  tab.click("Abandon the summit")
  tab.click("Abandon it")
  tab.reload()
  expect tab.is_visible("Open the summit") and sighting_count(tab) == count
  expect tab.stored(:local, "bests") is none
}

test "a summit can be closed from a reloaded last review, and then doesn't come back" {
  tab = open_summit()
  var rows = List<Text>()
  for round in 1..=6 {
    if round > 1 { tab.click("Next draft") }
    count = differences(tab).size
    player.raise_false_alarm(tab)
    submit(tab)
    expect tab.is_visible("You sent it back, for all the wrong reasons.") == (count > 0)
    rows.push("{round} 0 {count} 1 {points_text(-50 * count - 40)}")
  }

  tab.reload()
  tab.click("Close the summit")
  expect tab.texts(css("tbody tr")) == rows and tab.has_text(css(".summary"), "The only way is up.")

  total = points(tab)
  tab.reload()
  expect tab.is_visible("Open the summit") and tab.texts(css(".best")) == ["Best: {total}"]
}

test "a summit that's reloaded after every step counts each alteration once" {
  set_time_limit(2m)

  tab = open_tab("/")
  tab.click("Leisurely")
  tab.click("Open the summit")

  // The summit has its own pace, whatever is chosen for the next one.
  tab.store(:local, "pace", `"crisis"`)
  var total = 0, seen = 0, headlines = List<Text>()
  for articles in [2, 2, 3, 3, 4, 4] {
    tab.reload()
    expect clock(tab) == [figures.clock_text(75 * articles)] and points(tab) == points_text(total)
    tab.click("Resume")

    // It catches the first alteration alone, and takes a hundredth of the time.
    (lines, found) = (copies(tab), differences(tab))
    if found.first() is some(first) { player.mark(tab, "left", first) }
    wait(750ms * articles)
    tab.reload()
    tab.click("Resume")
    expect copies(tab) == lines

    submit(tab)
    tab.reload()
    total += match found.size {
      0 => 150 + 99
      1 => 100 + 99
      else => 100 - 50 * (found.size - 1)
    }

    seen += found.size
    expect points(tab) == points_text(total) and sighting_count(tab) == seen
    expect tab.count(css(".incident")) == max(found.size - 1, 0)
    headlines.extend(tab.texts(css(".incident h3")))
    tab.click("Carry on")
  }

  expect not headlines.is_empty() and tab.texts(css(".headlines li")) == headlines
}

// The game saved these before it saved summits.
const old_dossier = `{"sightings":[{"kind":"comma","zone":"end","was_missed":true}]}`
const old_bests = `{"points":{"brisk":900}}`

test "a saved summit that's nonsense is dropped, and harms nothing else" {
  tab = open_blank_tab()
  tab.store(:local, "dossier", old_dossier)
  tab.store(:local, "bests", old_bests)
  tab.store(:local, "pace", `"crisis"`)
  tab.visit("/")
  tab.click("Open the summit")

  tab.store(:local, "summit", "nonsense", is_heard: each(true, false))
  tab.reload()
  expect tab.texts(css(".best")) == ["Best: 900"] and tab.is_checked("Crisis")
  expect tab.stored(:local, "dossier") == old_dossier and tab.stored(:local, "bests") == old_bests

  tab.click("Open the summit")
  count = differences(tab).size
  submit(tab)
  tab.reload()
  expect tab.is_visible("Next draft") and sighting_count(tab) == 1 + count
}

test "once the browser stops saving, a reload can't bring back a draft that was judged since" {
  tab = open_summit()
  tab.set_storage_full(true)
  submit(tab)
  tab.click("Next draft")
  wait(1.5s)
  expect tab.is_visible("Draft 2 of 6") and clock(tab) == ["1:09"]

  has_room_again = each(false, true)
  tab.set_storage_full(not has_room_again)
  tab.reload()
  expect tab.is_visible(if has_room_again { "Draft 2 of 6" } else { "Open the summit" })
}

test "once the browser saves again, the dossier and the best catch up with the summit" {
  tab = open_summit()
  tab.set_storage_full(true)
  var count = 0
  for _ in 0..each(1, 6) {
    if tab.is_visible("Next draft") { tab.click("Next draft") }
    count += differences(tab).size
    submit(tab)
  }

  is_complete = tab.is_visible("Close the summit")
  tab.set_storage_full(false)
  tab.click("Carry on")
  tab.reload()
  expect sighting_count(tab) == count and tab.count(css(".best")) == Int(is_complete)
}
