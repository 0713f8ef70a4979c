import test_tabs { BrowserTab, css }
import ./device { open_sized }
import ./player { differences, open_summit, skip_to, submit, word_at, words }
import ./pupil
import ./rules/article { Article, Side }
import ./rules/typeset { Paper }

with test_tabs

test "the first draft has two articles in two copies, which differ" {
  tab = open_summit()
  expect tab.count(css(".passage")) == 4
  expect 1 <= differences(tab).size <= 2
}

test "a mark shows on its own word alone, and a second click rubs it out" {
  tab = open_summit()
  word = word_at(tab, "right", 1, 4)
  tab.click(word)
  expect tab.attribute(word, "aria-pressed") == "true"
  expect tab.count(css("[aria-pressed=true]")) == 1
  expect tab.is_visible("Send back with 1 mark") and not tab.is_visible("They agree: sign")

  tab.click(word)
  expect tab.count(css("[aria-pressed=true]")) == 0
  expect tab.is_visible("They agree: sign")
}

test "the paper is narrow in a window 999 wide, and wide at 1000" {
  (width, is_lesson) = (each(999, 1000), each(false, true))
  tab = open_sized(width, 800)
  if is_lesson { pupil.pick(tab, "Any kind", "Anywhere") }
  tab.click(if is_lesson { "Begin the lesson" } else { "Open the summit" })
  expect player.is_narrow(tab) == (width == 999)
}

fn expect_fit(tab: BrowserTab) {
  expect not tab.overflows_horizontally(css("html"))
  for side in ["left", "right"] {
    column = tab.bounding_boxes(css(".{side} .measure"))[0]
    for word in tab.bounding_boxes(css(".lines.{side} .word > span")) {
      expect word.x + word.width <= column.x + column.width + 2.0
    }
  }
}

test "every screen fits the window, and no line runs off its sheet" {
  set_time_limit(3m)

  width = each(360, 768, 1280)
  tab = open_sized(width, 700)
  expect_fit(tab)
  tab.click("Open the summit")
  for _ in 0..6 {
    expect_fit(tab)
    submit(tab)
    expect_fit(tab)
    tab.click("Carry on")
  }

  expect not tab.overflows_horizontally(css("html"))
  card = tab.bounding_box(css(".paper:has(table)"))
  table = tab.bounding_box(css("table"))
  expect table.x + table.width <= card.x + card.width
}

test "every screen at night school fits the window, and starts at the top" {
  set_time_limit(3m)

  tab = open_sized(each(360, 768, 1280), 600)
  pupil.pick(tab, "Changed commas", "Middle")
  expect not tab.overflows_horizontally(css("html"))
  tab.click("Begin the lesson")
  for _ in 0..10 {
    expect tab.bounding_box(css("main")).y > 0.0
    tab.click("Ask the tutor")
    expect_fit(tab)
    submit(tab)
    expect_fit(tab)
    beads = tab.bounding_box(css(".beads i:last-child"))
    expect beads.x + beads.width <= tab.bounding_box(css(".points")).x
    tab.click("Carry on")
  }

  expect tab.bounding_box(css("main")).y > 0.0 and not tab.overflows_horizontally(css("html"))
  card = tab.bounding_box(css(".paper:has(table)"))
  table = tab.bounding_box(css("table"))
  expect table.x + table.width <= card.x + card.width
}

// How many printed articles have been read, and how many of those had a divided word.
data Printing { articles: Int = 0, divided: Int = 0 }

// Hands in the copies that are in sight, and goes on.
fn inspect_printing(tab: BrowserTab, edit seen: Printing) {
  expect_fit(tab)
  expect not tab.texts(css(".left .word")).any(it => it.ends_with("-"))
  articles = tab.texts(css(".right .lines"))
  seen.articles += articles.size
  seen.divided += articles.count(it => it.has('-'))

  lines = player.copies(tab)
  submit(tab)
  expect player.copies(tab) == lines
  expect_fit(tab)
  tab.click("Carry on")
}

test "of 300 articles, one in ten or more has a divided word, and every line fits" {
  set_time_limit(10m)

  tab = open_sized(each(1280, 390), 800)
  var seen = Printing {}
  for summit in 0..15 {
    tab.click(if summit == 0 { "Open the summit" } else { "Open another summit" })
    for _ in 0..6 { inspect_printing(tab, edit seen) }
  }

  in_summits = seen.divided
  pupil.pick(tab, "Any kind", "Anywhere")
  for lesson in 0..3 {
    tab.click(if lesson == 0 { "Begin the lesson" } else { "Same subject again" })
    for _ in 0..10 { inspect_printing(tab, edit seen) }
  }

  expect seen.articles == 300 and seen.divided >= 30 and seen.divided > in_summits
}

// The rules only estimate the widths of letters, so a word may be this share of a line outside its
// third.
const zone_margin = 0.05

fn expect_true_zones(tab: BrowserTab, paper: Paper, side: Side, passage: Int) {
  article = Article(words(tab, side.name, passage).join(" "))
  for row, line in paper.lines(article, side) {
    selector =
      "{player.passage_selector(side.name, passage)} .line:nth-of-type({row + 1}) .word > span"
    expect tab.texts(css(selector)) == line.map(it => it.text())
    boxes = tab.bounding_boxes(css(selector))
    left = boxes[0].x
    length = boxes[boxes.size - 1].x + boxes[boxes.size - 1].width - left
    for at, box in boxes {
      if not line[at].begins_word() { continue }
      zone = paper.zone(article, side, line[at].word.place)
      share = (box.x + box.width / 2.0 - left) / length
      if at == 0 {
        expect zone == :start
      } else if at == boxes.size - 1 {
        expect zone == :end
      } else {
        expect F64(Int(zone)) / 3.0 - zone_margin < share < F64(Int(zone) + 1) / 3.0 + zone_margin
      }
    }
  }
}

test "the page draws the rules' lines, and each word is seen in the third that it's recorded in" {
  set_time_limit(2m)

  (width, paper) = each((1280, Paper.wide), (390, Paper.narrow))
  tab = open_sized(width, 800)
  tab.click("Open the summit")
  skip_to(tab, 0)
  for passage in 0..tab.count(css(".sheet.left .passage")) {
    for side in Side.all { expect_true_zones(tab, paper, side, passage) }
  }
}

test "on a phone, each article lies above its twin, and each screen starts at the top" {
  tab = open_sized(390, 640)
  tab.click("Open the summit")
  submit(tab)
  tab.click("Carry on")
  left = tab.bounding_boxes(css(".left .passage"))
  right = tab.bounding_boxes(css(".right .passage"))
  bar = tab.bounding_box(css(".room > header"))
  expect bar.y + bar.height <= left[0].y < 100.0
  expect left[0].y < right[0].y < left[1].y < right[1].y
}

test "a double click that opens a draft doesn't sign it too" {
  tab = open_sized(1280, 800)
  tab.click("Open the summit")
  submit(tab)
  tab.scroll_by(css("html"), 0.0, 5000.0)
  clicked = tab.bounding_box("Carry on")
  tab.double_click("Carry on")
  expect tab.is_visible("Draft 2 of 6") and tab.bounding_box("They agree: sign").overlaps(clicked)
}

test "clicking at random breaks nothing" {
  set_time_limit(2m)
  open_summit().run_random_steps(80)
}

test "clicking at random in a lesson breaks nothing" {
  set_time_limit(2m)
  pupil.open_lesson().run_random_steps(80)
}
