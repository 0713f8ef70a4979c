// The third of a line that the rules give a word is the one that it's drawn in.
import test_tabs { BrowserTab, css }
import ./device { open_sized }
import ./player { skip_to, words }
import ./rules/article { Article, Side }
import ./rules/typeset { Paper }

with test_tabs

// The rules only estimate the widths of letters, so a word may be this share of a line outside its
// third.
const zone_margin = 0.05

fn expect_true_zones(tab: BrowserTab, paper: Paper, side: Side, passage: Int) {
  article = Article(words(tab, side.name, passage).join(" "))
  for row, line in paper.lines(article, side) {
    selector =
      "{player.passage_selector(side.name, passage)} .line:nth-of-type({row + 1}) .word > span"
    expect tab.texts(css(selector)) == line.map(it => it.text())
    boxes = tab.bounding_boxes(css(selector))
    left = boxes[0].x
    length = boxes[boxes.size - 1].x + boxes[boxes.size - 1].width - left
    for at, box in boxes {
      if not line[at].begins_word() { continue }
      zone = paper.zone(article, side, line[at].word.place)
      share = (box.x + box.width / 2.0 - left) / length
      if at == 0 {
        expect zone == :start
      } else if at == boxes.size - 1 {
        expect zone == :end
      } else {
        expect F64(Int(zone)) / 3.0 - zone_margin < share < F64(Int(zone) + 1) / 3.0 + zone_margin
      }
    }
  }
}

test "the page draws the rules' lines, and each word is seen in the third that it's recorded in" {
  set_time_limit(2m)

  (width, paper) = each((1280, Paper.wide), (390, Paper.narrow))
  tab = open_sized(width, 800)
  tab.click("Open the summit")
  skip_to(tab, 0)
  for passage in 0..tab.count(css(".sheet.left .passage")) {
    for side in Side.all { expect_true_zones(tab, paper, side, passage) }
  }
}
