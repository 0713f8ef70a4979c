// What older games saved still opens. They wrote old_saves/, so nothing there is ever edited.
import test_tabs { BrowserTab, css, open_blank_tab }
import ./device { open_saved }
import ./player { clock, differences, is_in_recess, lines_shown, mark_all, points, submit, word_at }
import ./pupil { finish, get_right, grade, lit }

with test_tabs

// These summits were saved before there was a night school.
const review_2: Str = embed "old_saves/review_2.json"
const draft_3: Str = embed "old_saves/draft_3.json"

// These lessons were saved before the printer divided words.
const exercise_4: Str = embed "old_saves/exercise_4.json"
const exercise_review_5: Str = embed "old_saves/exercise_review_5.json"

// These were saved before any word was barred.
const barred_misprint: Str = embed "old_saves/barred_misprint.json"
const harmless_misprint: Str = embed "old_saves/harmless_misprint.json"

// These were all saved by one game, whose printer divided words.
const divided_review_2: Str = embed "old_saves/divided_review_2.json"
const divided_draft_3: Str = embed "old_saves/divided_draft_3.json"
const divided_exercise_review_2: Str = embed "old_saves/divided_exercise_review_2.json"
const divided_exercise_3: Str = embed "old_saves/divided_exercise_3.json"
const dossier: Str = embed "old_saves/dossier.json"
const bests: Str = embed "old_saves/bests.json"
const report_card: Str = embed "old_saves/report_card.json"

test "a summit that was saved in draft 3 comes back in recess, and can be played to its end" {
  tab = open_saved(draft_3)
  expect is_in_recess(tab) and clock(tab) == ["1:33"] and points(tab) == "200"
  tab.click("Resume")
  expect tab.is_visible("The Compromise of Port Mutton") and tab.is_visible("Draft 3 of 6")
  expect tab.attribute(word_at(tab, "right", 1, 4), "aria-pressed") == "true"

  tab.click(word_at(tab, "right", 1, 4))
  var count = 0
  for _ in 3..=6 {
    count += differences(tab).size
    mark_all(tab, "left")
    submit(tab)
    tab.click("Carry on")
  }

  expect tab.has_text(css(".summary"), "You caught {count} of {count + 1} alterations")
  expect tab.texts(css(".headlines li")) == ["Wedding disrupted by traffic"]
}

test "a summit that was saved in a review comes back to it" {
  tab = open_saved(review_2)
  expect tab.is_visible("Draft 2 of 6") and tab.is_visible("Next draft") and points(tab) == "200"
}

test "a draft that was saved keeps its printed lines, and so do its corrections" {
  tab = open_saved(draft_3)
  tab.click("Resume")
  lines = "No more than 54 goats, however dignified, shall graze on / "
    + "the coast at Much Dithering, as was agreed in in 1720 / and regretted ever since."
  expect lines_shown(tab, "right", 2) == lines
  submit(tab)
  expect lines_shown(tab, "right", 2) == lines
}

test "after an old save, the next draft or exercise is set on paper that divides words" {
  tab = open_saved(each(review_2, exercise_review_5))
  expect not saved_text(tab).contains(`"paper":"new_wide"`)
  tab.click("Carry on")
  expect saved_text(tab).contains(`"paper":"new_wide"`)
}

fn saved_text(tab: BrowserTab) -> Text { tab.stored(:local, "summit") else panic("it's saved") }

test "an exercise that was saved keeps its lines, mark and hint, and its lesson can be finished" {
  tab = open_saved(exercise_4)
  expect tab.is_visible("Exercise 4 of 10") and tab.is_disabled("Ask the tutor")
  expect lines_shown(tab, "right", 0)
    == "Goats may cross the bridge at Much Dithering, / but not in groups of 74, and never / "
      + "while disguised as the horse described in / Annex 388."
  expect tab.texts(css("[aria-pressed=true]")) == ["not"]

  tab.click(word_at(tab, "right", 0, 9))
  mark_all(tab, "right")
  expect finish(tab) == "½"
  for _ in 5..=10 {
    tab.reload()
    get_right(tab, 1)
  }

  // One of the first three was a clean pair, and all three were signed.
  expect grade(tab) == ["7½ out of 10"]
}

test "a lesson that was saved in a review comes back to it, on the same lines" {
  tab = open_saved(exercise_review_5)
  expect tab.is_visible("Exercise 5 of 10") and tab.is_visible("Next exercise")
  expect lines_shown(tab, "right", 0)
    == "When two ferries meet, the more melancholy boat shall / "
      + "give way, sound its horn 59 times, and apologize in / writing on Form 401."
}

test "a save with an obscene misprint is dropped, and one with another in the same word opens" {
  tab = open_saved(barred_misprint)
  expect tab.is_visible("Open the summit")
  tab.store(:local, "summit", harmless_misprint)
  tab.reload()
  expect lines_shown(tab, "right", 0).starts_with("An octopus couns as four anglers")
}

fn story(tab: BrowserTab) -> List<Text> { tab.texts(css(".incident > div > *")) }

test "a saved draft on wide paper keeps its divided word, its mark, its time and its points" {
  tab = open_saved(divided_draft_3)
  expect is_in_recess(tab) and clock(tab) == ["1:44"] and points(tab) == "249"
  tab.click("Resume")
  expect tab.is_visible("The Compromise of Great Sulking") and tab.is_visible("Draft 3 of 6")
  expect lines_shown(tab, "left", 1)
    == "Whereas Whales are not fish, they may be / treated as islands for 13 days, if they / "
      + "keep still and have Form 310 stamped by / the Harbormaster."
  expect lines_shown(tab, "right", 1)
    == "Whereas Whales are not fish, they may be treated as is- / "
      + "lands for 13 days, if they keep still and have Form 310 / stamped by the Harbormaster."
  expect tab.texts(css("[aria-pressed=true]")) == ["as"]
  expect tab.attribute(word_at(tab, "right", 2, 11), "aria-pressed") == "true"
}

test "a saved review on narrow paper keeps its divided word, its mark, its points and its story" {
  tab = open_saved(divided_review_2)
  expect tab.is_visible("Draft 2 of 6") and points(tab) == "249"
  expect lines_shown(tab, "left", 1)
    == "A goat found on the embassy / roof, whether invited or not, / "
      + "enjoys full immunity for 95 / hours and a coat worth 739 / crowns."
  expect lines_shown(tab, "right", 1)
    == "A goat found on the embassy roof, whether in- / "
      + "vited or not, enjoys full immunity for 95 hours / and a coat worth 379 crowns."
  expect tab.texts(css(".right .word.marked")) == ["be"] and tab.texts(css(".total dd")) == ["50"]
  expect story(tab) == [
    "Markets reel at 379 crowns",
    "One bank says 739, and the other says 379. They have repossessed each other.",
  ]
}

test "a saved exercise on narrow paper keeps its divided word, its mark, its hint and its grade" {
  tab = open_saved(divided_exercise_3)
  expect tab.is_visible("Exercise 3 of 10") and points(tab) == "1"
  expect lines_shown(tab, "right", 0)
    == "Soup served on the ferry belongs to both na- / "
      + "tions, but the 22 spoons, having been won / fairly in 1771, shall never leave Point Moot."
  expect lit(tab, "left").join(" ") == "but the 22 spoons, havng been won fairly"
  expect tab.texts(css("[aria-pressed=true]")) == ["having"] and finish(tab) == "½"
}

test "a saved exercise's review on wide paper keeps its divided words, its grade and its story" {
  tab = open_saved(divided_exercise_review_2)
  expect tab.is_visible("Exercise 2 of 10") and points(tab) == "1"
  expect lines_shown(tab, "right", 0)
    == "The stream at Soggy Bottom may be fished by both na- / "
      + "tions, but not with nets, trmbones, or any of the 26 pud- / dings banned in 1667."
  expect story(tab) == [
    "Trombones mass on the border",
    "Nobody knows what “trmbones” means, so each side has assumed the worst. "
      + "Forty trombonists have entered the water. The fish are surrendering in good order.",
  ]
}

test "a saved dossier, best score and report card are all still there" {
  tab = open_blank_tab()
  tab.store(:local, "dossier", dossier)
  tab.store(:local, "bests", bests)
  tab.store(:local, "report_card", report_card)
  tab.visit("/")
  expect tab.texts(css("label:has([aria-label=Brisk]) .best")) == ["Best: 1,644"]

  tab.click("Your dossier")
  expect tab.texts(css(".cell")).join("|")
    == "0 of 1|–|0 of 2|–|0 of 2|–|–|0 of 1|0 of 1|–|–|0 of 2|–|–|–"
  tab.click("Close")
  pupil.pick(tab, "Changed commas", "Anywhere")
  expect pupil.card(tab) == ["7", "9½"]
}
