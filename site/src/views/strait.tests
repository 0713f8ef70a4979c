import test_tabs { css }
import ../player { differences, mark_all, open_summit, submit }
import ../rules/summit

test "the strait keeps a vessel for every miss so far, and none for a catch" with test_tabs {
  tab = open_summit()
  mark_all(tab, "left")
  submit(tab)
  expect tab.attribute(css(".strait"), "aria-label") == "The strait is calm, after 0 incidents"

  var missed = 0
  for _ in 0..5 {
    tab.click("Next draft")
    missed += differences(tab).size
    submit(tab)
    expect tab.count(css(".trouble")) == missed
    expect tab.count(css(".strait.stormy")) == (if missed >= 6 { 1 } else { 0 })
  }

  expect missed >= 2 and tab.count(css(".strait.fair")) == 0
}

expect moorings.size == summit.most_alterations
