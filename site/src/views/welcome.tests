import test_tabs { BrowserTab, css, open_tab }
import ../player { submit }

with test_tabs

fn reply(tab: BrowserTab) -> Text { tab.texts(css(".specimen [role=status]"))[0] }

test "the practice comma can be marked from either side of it, in either copy" {
  (side, word) = each(("left", "eat,"), ("left", "Your"), ("right", "eat"), ("right", "Your"))
  tab = open_tab("/")
  expect reply(tab).starts_with("Try it.")
  tab.click(css(".slip.{side} .word", text: "noon"))
  expect reply(tab).starts_with("Both copies have that.")
  tab.click(css(".slip.{side} .word", text: word))
  expect reply(tab).starts_with("One comma!") and tab.count(css("[aria-pressed=true]")) == 1
}

test "the pace sets the clock, and is remembered" {
  (pace, time) = each(("Leisurely", "2:30"), ("Crisis", "0:36"))
  tab = open_tab("/")
  expect tab.is_checked("Brisk")
  tab.click(pace)
  tab.reload()
  expect tab.is_checked(pace)
  tab.click("Open the summit")
  expect tab.texts(css("[role=timer]")) == [time]
}

test "a best is kept for its own pace as soon as the last draft is in, and not before" {
  tab = open_tab("/")
  tab.click("Open the summit")
  submit(tab)
  tab.store(:local, "summit", none)
  tab.reload()
  expect tab.count(css(".best")) == 0

  tab.click("Crisis")
  tab.click("Open the summit")
  for round in 0..6 {
    if round > 0 { tab.click("Next draft") }
    submit(tab)
  }

  points = tab.texts(css(".points b"))[0]
  tab.store(:local, "summit", none)
  tab.reload()
  expect tab.count(css(".best")) == 1
  expect tab.texts(css("label:has([aria-label=Crisis]) .best")) == ["Best: {points}"]
}
