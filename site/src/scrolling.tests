// What's in sight as the page scrolls, and what may move it.
import test_tabs { BoundingBox, BrowserTab, css, wait }
import ./device { click_at, middle, open_sized }
import ./player { sign_unread }
import ./pupil

with test_tabs

fn bottom(box: BoundingBox) -> F64 { box.y + box.height }

fn scroll_down(tab: BrowserTab, pixels: F64) { tab.scroll_by(css("html"), 0.0, pixels.round()) }

fn top_bar_end(tab: BrowserTab) -> F64 { bottom(tab.bounding_box(css(".room > header"))) }

fn go_to_draft(tab: BrowserTab, number: Int) {
  tab.click("Open the summit")
  sign_unread(tab, number - 1)
}

// The page can be scrolled to have the second or third article's words at either edge.
const divided = ".passage:is(:nth-of-type(2), :nth-of-type(3)) .lower-half"

// Plays summits until the fifth draft has such a word.
fn go_to_divided_draft(tab: BrowserTab) {
  go_to_draft(tab, 5)
  while tab.count(css(divided)) == 0 {
    tab.store(:local, "summit", none)
    go_to_draft(tab, 5)
  }
}

// Picks whatever is at this point of the window, and expects every line to stay where it was.
fn expect_still_pick(tab: BrowserTab, point: (F64, F64), by_finger: Bool) {
  lines = tab.bounding_boxes(css(".line"))
  click_at(tab, point, by_finger: by_finger)
  expect tab.bounding_boxes(css(".line")) == lines
}

test "a tap on a divided word's lower half, at either edge of the window, doesn't move the page" {
  set_time_limit(2m)

  is_at_top = each(false, true)
  tab = open_sized(390, 700, has_touch: true)
  go_to_divided_draft(tab)
  half = tab.bounding_boxes(css(divided))[0]
  y = if is_at_top { top_bar_end(tab) + half.height / 2.0 } else { 675.0 }
  scroll_down(tab, middle(half).1 - y)

  for button in ["Send back with 1 mark", "They agree: sign"] {
    expect_still_pick(tab, (middle(half).0, y), true)
    expect tab.is_visible(button)
    wait(1s)
  }
}

type Screen = first | draft | exercise

fn open_screen(screen: Screen, width: Int, height: Int) -> BrowserTab {
  tab = open_sized(width, height)
  match screen {
    :first => {}
    :draft => go_to_divided_draft(tab)
    :exercise => {
      pupil.pick(tab, "Any kind", "Anywhere")
      tab.click("Begin the lesson")
    }
  }

  tab
}

// The matches that are in the window, and clear of both bars.
fn in_sight(tab: BrowserTab, selector: Str, height: Int) -> List<BoundingBox> {
  (top, end) = if tab.count(css("footer")) == 0 {
    (0.0, F64(height))
  } else {
    (top_bar_end(tab), min(tab.bounding_box(css("footer")).y, F64(height)))
  }

  tab.bounding_boxes(css(selector)).filter(it => it.y > top - 1.0 and bottom(it) < end + 1.0)
}

const line_ends = ".word:first-child, .word:last-child"

test "no word that's picked moves the page, however far that's scrolled" {
  set_time_limit(5m)

  (width, height, by_finger) = each((390, 700, true), (844, 390, true), (1280, 600, false))
  tab = open_screen(:draft, width, height)
  while not is_at_end(tab, height) {
    scroll_down(tab, 47.0)

    // These are the words that are nearest each edge, and the halves of divided ones.
    ends = in_sight(tab, line_ends, height).sorted_by(it => it.y)
    for word in ends[..2] + ends[ends.size - 2..] {
      expect_still_pick(tab, middle(word), by_finger)
    }
  }
}

fn is_at_end(tab: BrowserTab, height: Int) -> Bool {
  bottom(tab.bounding_box(css("html"))) < F64(height) + 1.0
}

// What a mark says in the bar or under the specimen may need more lines, or fewer.
test "at no width does a first mark move the page, or rubbing it out" {
  set_time_limit(5m)

  (screen, height) = (each(Screen.all), each(600, 1000))
  tab = open_screen(screen, 390, height)
  for width in 280..1400 by 35 {
    tab.resize(width, height)
    if screen == :first { tab.hover(css(".specimen p")) } else { scroll_down(tab, 5000.0) }
    word = in_sight(tab, line_ends, height).last() else panic("the last word is in sight")
    for _ in 0..2 { expect_still_pick(tab, middle(word), false) }
  }
}

test "the keys bring each word that they reach into sight" {
  set_time_limit(2m)

  (width, height) = each((390, 700), (844, 390), (1280, 600))
  tab = open_screen(:draft, width, height)
  for _ in 0..8 {
    for key in ["tab", "down", "end", "up", "home"] {
      tab.press(key)
      expect in_sight(tab, ".word:focus", height).size == 1
    }
  }
}

fn lines_end(tab: BrowserTab) -> F64 {
  tab.bounding_boxes(css(".line")).map(bottom).max() else panic("there are lines")
}

fn is_button_in_sight(tab: BrowserTab, height: Int) -> Bool {
  tab.bounding_box(css("footer button")).y < F64(height)
}

test "in a short window, the button isn't in sight until all of Article IV is" {
  set_time_limit(2m)

  (width, height) = each((1280, 600), (844, 390))
  tab = open_sized(width, height)
  go_to_draft(tab, 5)
  expect not is_button_in_sight(tab, height)
  while not is_button_in_sight(tab, height) { scroll_down(tab, 10.0) }
  expect lines_end(tab) <= tab.bounding_box(css("footer")).y

  scroll_down(tab, -5000.0)
  tab.press("ctrl+enter")
  expect tab.is_visible("The copies, corrected")
}

test "in a tall window, all four articles and the button are in sight from the start" {
  tab = open_sized(1920, 950)
  go_to_draft(tab, 5)
  expect in_sight(tab, ".lines", 950).size == 8
  expect bottom(tab.bounding_box("They agree: sign")) <= 950.0
}

test "a short draft's sheets are stretched to fill the window, and never past it" {
  tab = open_sized(1280, 660)
  tab.click("Open the summit")
  height = tab.bounding_box(css(".sheets")).height
  expect is_at_end(tab, 660)
  tab.resize(1280, 680)
  expect is_at_end(tab, 680) and tab.bounding_box(css(".sheets")).height == height + 20.0
}

test "in no window is the button in sight while a line is hidden below" {
  set_time_limit(5m)

  (screen, width) = (each(Screen.draft, Screen.exercise), each(390, 760, 1000, 1920))
  tab = open_screen(screen, width, 1000)
  for height in reverse 240..1000 by 40 {
    tab.resize(width, height)
    scroll_down(tab, -5000.0)
    bar = tab.bounding_box(css("footer"))
    expect lines_end(tab) <= bar.y

    // Beside each other, the copies keep the button in sight if there's room for it under them.
    if width >= 760 and lines_end(tab) + 32.0 + bar.height <= F64(height) {
      expect bottom(bar) <= F64(height)
    }

    scroll_down(tab, F64(height) / 3.0)
    expect lines_end(tab) <= tab.bounding_box(css("footer")).y
  }
}
