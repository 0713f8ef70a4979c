import test_tabs { css, open_tab }
import ./player { clock, differences, mark_all, open_summit, sign_unread, submit }
import ./pupil

with test_tabs

test "the first draft has two articles in two copies, which differ" {
  tab = open_summit()
  expect tab.count(css(".passage")) == 4
  expect 1 <= differences(tab).size <= 2
}

test "README.md's example runs as shown" {
  tab = open_tab("/")
  expect tab.texts(css(".specimen .line")) == [
    "At the stroke of noon the goats",
    "may eat, Your Excellency.",
    "At the stroke of noon the goats may eat Your",
    "Excellency.",
  ]
  tab.click(css(".slip.right .word", text: "eat"))
  expect tab.is_visible("One comma! You have saved His Excellency from being eaten.")

  expect tab.is_checked("Brisk")
  tab.click("Open the summit")
  expect tab.is_visible("Draft 1 of 6") and clock(tab) == ["1:10"]
  mark_all(tab, "left")
  submit(tab)
  expect tab.is_visible("Well spotted")
  tab.click("Next draft")
  sign_unread(tab, 4)
  tab.click("They agree: sign")
  tab.click("Close the summit")
  expect tab.is_visible("The summit is closed. You are hereby appointed")
}

test "clicking at random breaks nothing" {
  set_time_limit(2m)
  open_summit().run_random_steps(80)
}

test "clicking at random in a lesson breaks nothing" {
  set_time_limit(2m)
  pupil.open_lesson().run_random_steps(80)
}
