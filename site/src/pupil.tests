// A pupil for the page tests, who knows only what the screen shows, as the player does.
import test_tabs { BrowserTab, css, open_tab }
import ./player { differences, mark_all, submit }

// `kind` and `position` are the labels of the two choices.
pub fn pick(tab: BrowserTab, kind: Str, position: Str) {
  tab.click("Night school")
  tab.click(kind)
  tab.click(position)
}

pub fn open_lesson(kind: Str = "Any kind", position: Str = "Anywhere") -> BrowserTab {
  tab = open_tab("/")
  pick(tab, kind, position)
  tab.click("Begin the lesson")
  tab
}

pub fn is_clean(tab: BrowserTab) -> Bool { differences(tab).is_empty() }

// Hands in the exercise and goes on, and returns what it earned.
pub fn finish(tab: BrowserTab) -> Text {
  submit(tab)
  earned = tab.texts(css(".total dd"))[0]
  tab.click("Carry on")
  earned
}

pub fn get_right(tab: BrowserTab, count: Int) {
  for _ in 0..count {
    mark_all(tab, "left")
    expect finish(tab) == "1"
  }
}

pub fn skip_clean(tab: BrowserTab) {
  while is_clean(tab) { get_right(tab, 1) }
}

pub fn grade(tab: BrowserTab) -> List<Text> { tab.texts(css(".grade")) }

// What only a summit or the first screen may change.
pub fn records(tab: BrowserTab) -> List<Text?> {
  ["dossier", "bests", "pace"].map(key => tab.stored(:local, key))
}

pub fn lit(tab: BrowserTab, side: Str) -> List<Text> {
  tab.texts(css(".sheet.{side} .word:not(.dimmed)"))
}
