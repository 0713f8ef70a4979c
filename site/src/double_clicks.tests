// The second half of a double click lands on whatever the first half has put in its button's place.
import test_tabs { BrowserTab, css, wait }
import ./device { open_sized }
import ./player { submit, word_at }
import ./pupil

with test_tabs

test "a double click that opens a draft doesn't sign it too" {
  tab = open_sized(1280, 800)
  tab.click("Open the summit")
  submit(tab)
  tab.scroll_by(css("html"), 0.0, 5000.0)
  clicked = tab.bounding_box("Carry on")
  tab.double_click("Carry on")
  expect tab.is_visible("Draft 2 of 6") and tab.bounding_box("They agree: sign").overlaps(clicked)
}

test "after a double click that brings up the copies, Space neither signs nor marks" {
  (is_lesson, button) =
    each((false, "Carry on"), (false, "Next draft"), (true, "Carry on"), (true, "Next exercise"))
  tab = open_sized(1280, 800)
  if is_lesson { pupil.pick(tab, "Any kind", "Anywhere") }
  tab.click(if is_lesson { "Begin the lesson" } else { "Open the summit" })
  submit(tab)
  tab.scroll_by(css("html"), 0.0, if button == "Carry on" { 5000.0 } else { 0.0 })
  tab.double_click(button)
  wait(1s)
  tab.press("space")
  expect tab.is_visible(if is_lesson { "Exercise 2 of 10" } else { "Draft 2 of 6" })
  expect tab.is_visible("They agree: sign")
  tab.press("tab")
  expect tab.is_focused(word_at(tab, "left", 0, 0))
}

data Hand { tab: BrowserTab, is_double: Bool }

// Presses the button, and expects the focus to be here and nothing to be marked.
fn Hand.press(self, button: Str, focus: Str) {
  if @is_double { @tab.double_click(button) } else { @tab.click(button) }
  wait(0.6s)
  expect @tab.is_focused(focus) and @tab.count(css(".word[aria-pressed=true]")) == 0
}

// Signs each draft or exercise, and goes on by the two buttons in turn.
fn Hand.sign_all(self, count: Int, next: Str, last: Str, last_focus: Str) {
  for number in 1..count {
    @press("They agree: sign", css(".stamp"))
    @press(if number % 2 == 0 { "Carry on" } else { next }, css("main"))
    expect @tab.has_text(css(".round"), " {number + 1} of {count}")
  }

  @press("They agree: sign", css(".stamp"))
  @press(last, last_focus)
}

test "from screen to screen, a double click leaves everything as a single click does" {
  set_time_limit(5m)

  (width, height) = each((390, 700), (844, 390), (1280, 800))
  tab = open_sized(width, height)
  tab.set_frame_rate(10)
  hand = Hand { tab, is_double: each(false, true) }
  hand.press("Open the summit", css("main"))
  second_word = word_at(tab, "left", 0, 1)
  for key in ["tab", "right", "p"] { tab.press(key) }
  hand.press("Resume", second_word)
  tab.reload()
  hand.press("Resume", css("main"))
  hand.sign_all(6, "Next draft", "Close the summit", css(".title"))
  hand.press("Open another summit", css("main"))
  hand.sign_all(6, "Next draft", "Carry on", css(".title"))

  hand.press("Night school", css("h1"))
  hand.press("Begin the lesson", css("main"))
  tab.click("Leave the lesson")
  wait(0.6s)
  hand.press("Cancel", "Leave the lesson")
  hand.sign_all(10, "Next exercise", "See your grade", css(".grade"))
  hand.press("Same subject again", css("main"))
}
