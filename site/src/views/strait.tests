import test_tabs { BrowserTab, css }
import ../player { differences, mark, mark_all, open_summit, submit }
import ../rules/summit

test "the strait keeps a vessel for every miss so far, and none for a catch" with test_tabs {
  tab = open_summit()
  mark_all(tab, "left")
  submit(tab)
  expect tab.attribute(css(".strait"), "aria-label") == "The strait is calm, after 0 incidents"

  var missed = 0
  for _ in 0..5 {
    tab.click("Next draft")
    missed += differences(tab).size
    submit(tab)
    expect tab.count(css(".trouble")) == missed
    expect tab.count(css(".strait.stormy")) == (if missed >= 6 { 1 } else { 0 })
  }

  expect missed >= 2 and tab.count(css(".strait.fair")) == 0
}

test "a screen reader is told the weather, and how many incidents there have been" with test_tabs {
  (count, label) = each(
    (1, "The strait is calm, after 1 incident"),
    (2, "Clouds gather over the strait, after 2 incidents"),
    (3, "Clouds gather over the strait, after 3 incidents"),
    (4, "Clouds gather over the strait, after 4 incidents"),
    (5, "Clouds gather over the strait, after 5 incidents"),
    (6, "A storm has sunk the ferry, after 6 incidents"),
  )
  tab = open_summit()
  miss_just(tab, count)
  expect tab.name_of(css(".strait")) == label
}

// Plays to a review in which the summit has had this many misses.
fn miss_just(tab: BrowserTab, count: Int) {
  var missed = 0
  loop {
    for difference in differences(tab) {
      if missed < count { missed += 1 } else { mark(tab, "left", difference) }
    }

    submit(tab)
    if missed == count { return }
    tab.click("Carry on")
    if tab.is_visible("Open another summit") {
      tab.click("Open another summit")
      missed = 0
    }
  }
}

expect moorings.size == summit.most_alterations
