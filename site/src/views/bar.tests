import test_tabs { BrowserTab, css, wait }
import ../player { clock, open_summit, sign_unread, submit }
import ../pupil { open_lesson }

with test_tabs

fn alert(tab: BrowserTab) -> Text { tab.texts(css(".countdown [role=alert]")).join("") }

test "the third bead alone is ringed while the third pair is read, and none in its review" {
  is_lesson = each(false, true)
  tab = if is_lesson { open_lesson() } else { open_summit() }
  sign_unread(tab, 2)
  expect tab.count(css(".beads i")) == if is_lesson { 10 } else { 6 }
  expect tab.count(css(".beads .current")) == 1
  expect tab.count(css(".beads .current:nth-child(3)")) == 1
  submit(tab)
  expect tab.count(css(".beads .current")) == 0
}

test "a screen reader is alerted once, when ten seconds are left" {
  tab = open_summit()
  wait(59.5s)
  expect clock(tab) == ["0:11"] and alert(tab) == ""
  wait(1s)
  expect clock(tab) == ["0:10"] and alert(tab) == "10 seconds left"
  wait(7s)
  expect clock(tab) == ["0:03"] and alert(tab) == "10 seconds left"
}
