// A pupil for the page tests, who knows only what the screen shows, as the player does.
import test_tabs { BrowserTab, css, open_tab }
import ./player { differences, mark_all, submit }

// `kind` and `position` are the labels of the two choices.
pub fn pick(tab: BrowserTab, kind: Str, position: Str) {
  tab.click("Night school")
  tab.click(kind)
  tab.click(position)
}

pub fn open_lesson(kind: Str = "Any kind", position: Str = "Anywhere") -> BrowserTab {
  tab = open_tab("/")
  pick(tab, kind, position)
  tab.click("Begin the lesson")
  tab
}

pub fn is_clean(tab: BrowserTab) -> Bool { differences(tab).is_empty() }

// Hands in the exercise and goes on, and returns what it earned.
pub fn finish(tab: BrowserTab) -> Text {
  submit(tab)
  earned = tab.texts(css(".total dd"))[0]
  tab.click("Carry on")
  earned
}

pub fn get_right(tab: BrowserTab, count: Int) {
  for _ in 0..count {
    mark_all(tab, "left")
    expect finish(tab) == "1"
  }
}

pub fn skip_clean(tab: BrowserTab) {
  while is_clean(tab) { get_right(tab, 1) }
}

pub fn grade(tab: BrowserTab) -> List<Text> { tab.texts(css(".grade")) }

// What only a summit or the first screen may change.
pub fn records(tab: BrowserTab) -> List<Text?> {
  ["dossier", "bests", "pace"].map(key => tab.stored(:local, key))
}

pub fn lit(tab: BrowserTab, side: Str) -> List<Text> {
  player.read_words(tab, ".sheet.{side} .word:not(.dimmed)")
}

// The figures on the report card that's showing.
pub fn card(tab: BrowserTab) -> List<Text> {
  expect tab.is_visible("Report card")
  tab.texts(css(".report-card .figure"))
}

// Plays a lesson to its last screen, for a grade of this many halves.
pub fn earn(tab: BrowserTab, halves: Int) {
  get_right(tab, halves / 2)
  for index in halves / 2..10 {
    if 2 * index < halves {
      tab.click("Ask the tutor")
      mark_all(tab, "left")
    } else {
      player.raise_false_alarm(tab)
    }

    _ = finish(tab)
  }
}
