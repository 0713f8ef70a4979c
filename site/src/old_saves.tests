// What the game saved before it had a night school still opens. That game wrote old_saves/.
import test_tabs { BrowserTab, css, open_blank_tab }
import ./player { clock, differences, is_in_recess, mark_all, points, submit, word_at }

with test_tabs

const review_2: Str = embed "old_saves/review_2.json"
const draft_3: Str = embed "old_saves/draft_3.json"

fn open_saved(summit: Str) -> BrowserTab {
  tab = open_blank_tab()
  tab.store(:local, "summit", summit)
  tab.visit("/")
  tab
}

test "a summit that was saved in draft 3 comes back in recess, and can be played to its end" {
  tab = open_saved(draft_3)
  expect is_in_recess(tab) and clock(tab) == ["1:33"] and points(tab) == "200"
  tab.click("Resume")
  expect tab.is_visible("The Compromise of Port Mutton") and tab.is_visible("Draft 3 of 6")
  expect tab.attribute(word_at(tab, "right", 1, 4), "aria-pressed") == "true"

  tab.click(word_at(tab, "right", 1, 4))
  var count = 0
  for _ in 3..=6 {
    count += differences(tab).size
    mark_all(tab, "left")
    submit(tab)
    tab.click("Carry on")
  }

  expect tab.has_text(css(".summary"), "You caught {count} of {count + 1} alterations")
  expect tab.texts(css(".headlines li")) == ["Wedding disrupted by traffic"]
}

test "a summit that was saved in a review comes back to it" {
  tab = open_saved(review_2)
  expect tab.is_visible("Draft 2 of 6") and tab.is_visible("Next draft") and points(tab) == "200"
}
