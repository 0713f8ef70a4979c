import test_tabs { BrowserTab, css, role, wait }
import ./player { differences, submit, mark, open_summit }

with test_tabs

fn clock(tab: BrowserTab) -> List<Text> { tab.texts(css("[role=timer]")) }

test "the clock counts down, and starts afresh for the next draft" {
  tab = open_summit()
  expect clock(tab) == ["1:10"]
  wait(12.5s)
  expect clock(tab) == ["0:58"] and tab.count(css(".urgent")) == 0
  swept = (tab.attribute(css(".sweep"), "stroke-dasharray") else "").cut(' ').0.to_float() else 0.0
  expect 82.0 < swept < 82.5  // 57.5 of the 70 seconds are left.
  wait(48s)
  expect clock(tab) == ["0:10"] and tab.count(css(".urgent")) == 1

  submit(tab)
  wait(5m)
  tab.click("Next draft")
  expect clock(tab) == ["1:10"] and tab.is_visible("Draft 2 of 6")
}

test "when time runs out, the draft is handed in with the marks that it has" {
  tab = open_summit()
  found = differences(tab)
  for difference in found { mark(tab, "left", difference) }
  wait(69s)
  expect not tab.is_visible("Next draft")
  wait(2s)
  expect tab.is_visible("Next draft")
  expect tab.texts(css(".points b")) == ["{100 * found.size}"]
}

test "a recess stops the clock, hides the copies and keeps the marks" {
  tab = open_summit()
  mark(tab, "left", differences(tab)[0])
  wait(5.5s)
  tab.click("Pause")
  wait(10m)
  expect not tab.is_visible(css(".sheet.left"))

  // Nor can the draft be handed in unseen.
  tab.press("ctrl+enter")
  tab.click("Resume")
  expect tab.is_visible(css(".sheet.left")) and tab.is_visible("Send back with 1 mark")
  wait(1s)
  expect clock(tab) == ["1:04"]
}

test "leaving the tab calls a recess, but only while a draft is being read" {
  tab = open_summit()
  tab.hide()
  wait(10m)
  tab.show()
  expect tab.is_visible(role(:dialog, "Recess")) and clock(tab) == ["1:10"]

  tab.press("escape")
  submit(tab)
  tab.hide()
  tab.show()
  tab.click("Next draft")
  expect not tab.is_visible(role(:dialog, "Recess"))
}

test "a summit that's abandoned leaves nothing running in the next" {
  tab = open_summit()
  wait(30s)
  tab.click("Pause")
  tab.click("Abandon the summit")
  tab.click("Open the summit")
  wait(1.5s)
  expect clock(tab) == ["1:09"]
}

test "glimpses between recesses are charged for, however short each one is" {
  tab = open_summit()
  for _ in 0..50 {
    wait(90ms)
    tab.press("p")
    tab.press("escape")
  }

  expect clock(tab) == ["1:06"]
}
