// A player for the page tests. It knows nothing of the game's state, and finds the differences by
// reading the two copies off the screen.
import test_tabs { BrowserTab, css, open_tab, role }

pub fn open_summit() -> BrowserTab {
  tab = open_tab("/")
  tab.click("Open the summit")
  tab
}

pub fn clock(tab: BrowserTab) -> List<Text> { tab.texts(css("[role=timer]")) }

// The dial is the only place where the page shows parts of a second.
pub fn dial_ms(tab: BrowserTab, allowed_ms: Int) -> Int? {
  dashes = try tab.attribute(css(".sweep"), "stroke-dasharray")
  percent = try dashes.cut(' ').0.to_float()
  (percent * F64(allowed_ms) / 100.0).round().to_int()
}

pub fn points(tab: BrowserTab) -> Text { tab.texts(css(".points b"))[0] }

pub fn is_in_recess(tab: BrowserTab) -> Bool {
  tab.is_visible(role(:dialog, "Recess")) and not tab.is_visible(css(".sheet"))
}

// Every line of both copies, which have to be in sight.
pub fn copies(tab: BrowserTab) -> List<Text> {
  lines = tab.texts(css(".sheet .line"))
  expect not lines.is_empty()
  lines
}

// `side` is "left" or "right", and articles count from zero.
pub fn passage_selector(side: Str, passage: Int) -> Text {
  ".sheet.{side} > .passage:nth-of-type({passage + 1})"
}

// The words that a selector matches, read across any hyphens.
pub fn read_words(tab: BrowserTab, selector: Str) -> List<Text> {
  tab.texts(css(selector)).join(" ").replace("- ", "").words().list().map(it => Text(it))
}

pub fn words(tab: BrowserTab, side: Str, passage: Int) -> List<Text> {
  read_words(tab, "{passage_selector(side, passage)} .word")
}

// One article in one copy, with a slash for each line break.
pub fn lines_shown(tab: BrowserTab, side: Str, passage: Int) -> Text {
  line = "{passage_selector(side, passage)} .line"
  List
    .filled_by(
      tab.count(css(line)),
      row => tab.texts(css("{line}:nth-of-type({row + 1}) .word")).join(" "),
    )
    .join(" / ")
}

// Whether the first article is on narrow paper. The typewriter fits 33 letters there, with a space
// after each word, and 43 on wide.
pub fn is_narrow(tab: BrowserTab) -> Bool {
  lines_shown(tab, "left", 0).split_text(" / ").list().all(line => line.size + 1 <= 33)
}

// The target for the word that's `at` words into an article, or for its upper half.
pub fn word_at(tab: BrowserTab, side: Str, passage: Int, at: Int) -> Text {
  var line = 1, rest = at
  loop {
    selector = "{passage_selector(side, passage)} .line:nth-of-type({line}) .word"
    pieces = tab.texts(css(selector))
    expect not pieces.is_empty()
    if rest < pieces.size { return css("{selector}:nth-of-type({rest + 1})") }
    rest -= pieces.size

    // The next line begins with a half that's no new word.
    rest += Int(pieces[pieces.size - 1].ends_with("-"))
    line += 1
  }
}

// Where the copies of an article part company, as a count of words into each.
pub data Difference { passage: Int, left: Int, right: Int }

pub fn differences(tab: BrowserTab) -> List<Difference> {
  var found = List<Difference>()
  for passage in 0..tab.count(css(".sheet.left .passage")) {
    left = words(tab, "left", passage)
    right = words(tab, "right", passage)
    var i = 0, j = 0
    while i < left.size and j < right.size {
      if left[i] != right[j] {
        found.push(Difference { passage, left: i, right: j })
        if not agree(left[i + 1..], right[j + 1..]) {
          if agree(left[i + 1..], right[j..]) { i += 1 } else { j += 1 }
          continue
        }
      }

      i += 1
      j += 1
    }

    expect i == left.size and j == right.size
  }

  found
}

// Alterations are at least three words apart, so two words show whether the copies are in step.
fn agree(left: [Text], right: [Text]) -> Bool { left.first_items(2) == right.first_items(2) }

pub fn mark(tab: BrowserTab, side: Str, difference: Difference) {
  at = if side == "left" { difference.left } else { difference.right }
  tab.click(word_at(tab, side, difference.passage, at))
}

pub fn submit(tab: BrowserTab) { tab.click(css("footer button")) }

// Signs this many drafts or exercises, and goes on from each one's review.
pub fn sign_unread(tab: BrowserTab, count: Int) {
  for _ in 0..count {
    submit(tab)
    tab.click("Carry on")
  }
}

pub fn mark_all(tab: BrowserTab, side: Str) {
  for difference in differences(tab) { mark(tab, side, difference) }
}

// A word in the first article that's well clear of any difference.
pub fn innocent_word(tab: BrowserTab, side: Str) -> Text {
  found = differences(tab).filter(it => it.passage == 0)
  var at = 0
  while found.any(it => ((if side == "left" { it.left } else { it.right }) - at).abs() <= 2) {
    at += 1
  }

  word_at(tab, side, 0, at)
}

pub fn raise_false_alarm(tab: BrowserTab) { tab.click(innocent_word(tab, "left")) }

// Goes on to the next draft whose copies have this many differences.
pub fn skip_to(tab: BrowserTab, difference_count: Int) {
  while differences(tab).size != difference_count {
    submit(tab)
    if tab.is_visible("Next draft") {
      tab.click("Next draft")
    } else {
      tab.click("Close the summit")
      tab.click("Open another summit")
    }
  }
}
