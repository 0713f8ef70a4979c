// What older games saved still opens. They wrote old_saves/: the summits before there was a night
// school, the lessons before the printer divided words, and the misprints before any was barred.
import test_tabs { BrowserTab, css, open_blank_tab }
import ./player { clock, differences, is_in_recess, lines_shown, mark_all, points, submit, word_at }
import ./pupil { finish, get_right, grade }

with test_tabs

const review_2: Str = embed "old_saves/review_2.json"
const draft_3: Str = embed "old_saves/draft_3.json"
const exercise_4: Str = embed "old_saves/exercise_4.json"
const exercise_review_5: Str = embed "old_saves/exercise_review_5.json"
const barred_misprint: Str = embed "old_saves/barred_misprint.json"
const harmless_misprint: Str = embed "old_saves/harmless_misprint.json"

fn open_saved(saved: Str) -> BrowserTab {
  tab = open_blank_tab()
  tab.store(:local, "summit", saved)
  tab.visit("/")
  tab
}

test "a summit that was saved in draft 3 comes back in recess, and can be played to its end" {
  tab = open_saved(draft_3)
  expect is_in_recess(tab) and clock(tab) == ["1:33"] and points(tab) == "200"
  tab.click("Resume")
  expect tab.is_visible("The Compromise of Port Mutton") and tab.is_visible("Draft 3 of 6")
  expect tab.attribute(word_at(tab, "right", 1, 4), "aria-pressed") == "true"

  tab.click(word_at(tab, "right", 1, 4))
  var count = 0
  for _ in 3..=6 {
    count += differences(tab).size
    mark_all(tab, "left")
    submit(tab)
    tab.click("Carry on")
  }

  expect tab.has_text(css(".summary"), "You caught {count} of {count + 1} alterations")
  expect tab.texts(css(".headlines li")) == ["Wedding disrupted by traffic"]
}

test "a summit that was saved in a review comes back to it" {
  tab = open_saved(review_2)
  expect tab.is_visible("Draft 2 of 6") and tab.is_visible("Next draft") and points(tab) == "200"
}

test "a draft that was saved keeps its printed lines, and so do its corrections" {
  tab = open_saved(draft_3)
  tab.click("Resume")
  lines = "No more than 54 goats, however dignified, shall graze on / "
    + "the coast at Much Dithering, as was agreed in in 1720 / and regretted ever since."
  expect lines_shown(tab, "right", 2) == lines
  submit(tab)
  expect lines_shown(tab, "right", 2) == lines
}

test "after an old save, the next draft or exercise is set on new paper" {
  tab = open_saved(each(review_2, exercise_review_5))
  expect not saved_text(tab).contains(`"paper":"new_wide"`)
  tab.click("Carry on")
  expect saved_text(tab).contains(`"paper":"new_wide"`)
}

fn saved_text(tab: BrowserTab) -> Text { tab.stored(:local, "summit") else panic("it's saved") }

test "an exercise that was saved keeps its lines, mark and hint, and its lesson can be finished" {
  tab = open_saved(exercise_4)
  expect tab.is_visible("Exercise 4 of 10") and tab.is_disabled("Ask the tutor")
  expect lines_shown(tab, "right", 0)
    == "Goats may cross the bridge at Much Dithering, / but not in groups of 74, and never / "
      + "while disguised as the horse described in / Annex 388."
  expect tab.texts(css("[aria-pressed=true]")) == ["not"]

  tab.click(word_at(tab, "right", 0, 9))
  mark_all(tab, "right")
  expect finish(tab) == "½"
  for _ in 5..=10 {
    tab.reload()
    get_right(tab, 1)
  }

  // One of the first three was a clean pair, and all three were signed.
  expect grade(tab) == ["7½ out of 10"]
}

test "a lesson that was saved in a review comes back to it, on the same lines" {
  tab = open_saved(exercise_review_5)
  expect tab.is_visible("Exercise 5 of 10") and tab.is_visible("Next exercise")
  expect lines_shown(tab, "right", 0)
    == "When two ferries meet, the more melancholy boat shall / "
      + "give way, sound its horn 59 times, and apologize in / writing on Form 401."
}

test "a save with an obscene misprint is dropped, and one with another in the same word opens" {
  tab = open_saved(barred_misprint)
  expect tab.is_visible("Open the summit")
  tab.store(:local, "summit", harmless_misprint)
  tab.reload()
  expect lines_shown(tab, "right", 0).starts_with("An octopus couns as four anglers")
}
