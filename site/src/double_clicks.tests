// The second half of a double click lands on whatever the first half has put in its button's place.
import test_tabs { BrowserTab, css, wait }
import ./player { open_sized, submit, word_at }
import ./pupil

with test_tabs

test "after a double click that brings up the copies, Space neither signs nor marks" {
  (is_lesson, button) =
    each((false, "Carry on"), (false, "Next draft"), (true, "Carry on"), (true, "Next exercise"))
  tab = open_sized(1280, 800)
  if is_lesson { pupil.pick(tab, "Any kind", "Anywhere") }
  tab.click(if is_lesson { "Begin the lesson" } else { "Open the summit" })
  submit(tab)
  tab.scroll_by(css("html"), 0.0, if button == "Carry on" { 5000.0 } else { 0.0 })
  tab.double_click(button)
  wait(1s)
  tab.press("space")
  expect tab.is_visible(if is_lesson { "Exercise 2 of 10" } else { "Draft 2 of 6" })
  expect tab.is_visible("They agree: sign")
  tab.press("tab")
  expect tab.is_focused(word_at(tab, "left", 0, 0))
}
