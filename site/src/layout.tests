// Every screen fits its window.
import test_tabs { BrowserTab, css }
import ./device { open_sized }
import ./player { submit }
import ./pupil

with test_tabs

// Nothing is wider than the window, and no word is past its margin.
pub fn expect_fit(tab: BrowserTab) {
  expect not tab.overflows_horizontally(css("html"))
  for side in ["left", "right"] {
    column = tab.bounding_boxes(css(".{side} .measure"))[0]
    for word in tab.bounding_boxes(css(".lines.{side} .word > span")) {
      expect word.x + word.width <= column.x + column.width + 2.0
    }
  }
}

test "every screen fits the window, and no line runs off its sheet" {
  set_time_limit(3m)

  width = each(360, 768, 1280)
  tab = open_sized(width, 700)
  expect_fit(tab)
  tab.click("Open the summit")
  for _ in 0..6 {
    expect_fit(tab)
    submit(tab)
    expect_fit(tab)
    tab.click("Carry on")
  }

  expect not tab.overflows_horizontally(css("html"))
  card = tab.bounding_box(css(".paper:has(table)"))
  table = tab.bounding_box(css("table"))
  expect table.x + table.width <= card.x + card.width
}

test "every screen at night school fits the window, and starts at the top" {
  set_time_limit(3m)

  tab = open_sized(each(360, 768, 1280), 600)
  pupil.pick(tab, "Changed commas", "Middle")
  expect not tab.overflows_horizontally(css("html"))
  tab.click("Begin the lesson")
  for _ in 0..10 {
    expect tab.bounding_box(css("main")).y > 0.0
    tab.click("Ask the tutor")
    expect_fit(tab)
    submit(tab)
    expect_fit(tab)
    beads = tab.bounding_box(css(".beads i:last-child"))
    expect beads.x + beads.width <= tab.bounding_box(css(".points")).x
    tab.click("Carry on")
  }

  expect tab.bounding_box(css("main")).y > 0.0 and not tab.overflows_horizontally(css("html"))
  card = tab.bounding_box(css(".paper:has(table)"))
  table = tab.bounding_box(css("table"))
  expect table.x + table.width <= card.x + card.width
}

test "the paper is narrow in a window 999 wide, and wide at 1000" {
  (width, is_lesson) = (each(999, 1000), each(false, true))
  tab = open_sized(width, 800)
  if is_lesson { pupil.pick(tab, "Any kind", "Anywhere") }
  tab.click(if is_lesson { "Begin the lesson" } else { "Open the summit" })
  expect player.is_narrow(tab) == (width == 999)
}

test "on a phone, each article lies above its twin, and each screen starts at the top" {
  tab = open_sized(390, 640)
  tab.click("Open the summit")
  submit(tab)
  tab.click("Carry on")
  left = tab.bounding_boxes(css(".left .passage"))
  right = tab.bounding_boxes(css(".right .passage"))
  bar = tab.bounding_box(css(".room > header"))
  expect bar.y + bar.height <= left[0].y < 100.0
  expect left[0].y < right[0].y < left[1].y < right[1].y
}
