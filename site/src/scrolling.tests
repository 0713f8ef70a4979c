// What's in sight as the page scrolls, and what may move it.
import test_tabs { BoundingBox, BrowserTab, css, wait }
import ./player { open_sized, submit }

with test_tabs

fn bottom(box: BoundingBox) -> F64 { box.y + box.height }

fn middle(box: BoundingBox) -> (F64, F64) { (box.x + box.width / 2.0, box.y + box.height / 2.0) }

fn scroll_down(tab: BrowserTab, pixels: F64) { tab.scroll_by(css("html"), 0.0, pixels.round()) }

fn top_bar_end(tab: BrowserTab) -> F64 { bottom(tab.bounding_box(css(".room > header"))) }

fn go_to_draft(tab: BrowserTab, number: Int) {
  tab.click("Open the summit")
  for _ in 1..number {
    submit(tab)
    tab.click("Carry on")
  }
}

// The page can be scrolled to have the second or third article's words at either edge.
const divided = ".passage:is(:nth-of-type(2), :nth-of-type(3)) .lower-half"

// Plays summits until the fifth draft has such a word.
fn go_to_divided_draft(tab: BrowserTab) {
  go_to_draft(tab, 5)
  while tab.count(css(divided)) == 0 {
    tab.store(:local, "summit", none)
    go_to_draft(tab, 5)
  }
}

// Picks whatever is at this point of the window, and expects every line to stay where it was.
fn pick_at(tab: BrowserTab, point: (F64, F64), by_finger: Bool) {
  lines = tab.bounding_boxes(css(".line"))
  (x, y) = (point.0, point.1 - tab.bounding_box(css("html")).y)
  if by_finger {
    tab.finger_down(css("html"), x, y)
    tab.finger_up()
  } else {
    tab.point_at(css("html"), x, y)
    tab.pointer_down()
    tab.pointer_up()
  }

  wait(1s)
  expect tab.bounding_boxes(css(".line")) == lines
}

test "a tap on a divided word's lower half, at either edge of the window, doesn't move the page" {
  set_time_limit(2m)

  is_at_top = each(false, true)
  tab = open_sized(390, 700, has_touch: true)
  go_to_divided_draft(tab)
  half = tab.bounding_boxes(css(divided))[0]
  y = if is_at_top { top_bar_end(tab) + half.height / 2.0 } else { 675.0 }
  scroll_down(tab, middle(half).1 - y)

  for button in ["Send back with 1 mark", "They agree: sign"] {
    pick_at(tab, (middle(half).0, y), true)
    expect tab.is_visible(button)
  }
}
