import test_tabs { BrowserTab, css, wait }
import ../device { click_at, middle, open_sized }
import ../player {
  differences, mark, mark_all, open_summit, read_words, skip_to, submit, word_at, words,
}
import ../rules/summit { draft_count }

with test_tabs

fn stamp(tab: BrowserTab) -> Text { tab.texts(css(".stamp"))[0] }

fn ledger(tab: BrowserTab) -> Text { tab.texts(css(".scorecard :is(dt, dd)")).join("|") }

test "every difference on the screen is credited, whichever copy it's marked in" {
  side = each("left", "right")
  tab = open_summit()
  for round in 1..=draft_count {
    count = differences(tab).size
    mark_all(tab, side)
    submit(tab)
    expect stamp(tab) == (if count == 0 { "Ratified" } else { "Well spotted" })
    expect tab.count(css(".notes .caught")) == count and tab.count(css(".notes li")) == count
    if round < draft_count { tab.click("Next draft") }
  }
}

test "signing copies that agree earns the signature, and the share of the time that's left" {
  tab = open_summit()
  skip_to(tab, 0)
  articles = tab.count(css(".sheet.left .passage"))
  wait(6.9s * articles)
  submit(tab)
  expect ledger(tab) == "Rightly signed|150|Time to spare|80|This draft|230"
}

test "a catch, a miss and a false alarm are each scored, and shown where they were" {
  tab = open_summit()
  skip_to(tab, 2)
  found = differences(tab)
  innocent = player.innocent_word(tab, "right")
  innocent_text = tab.texts(innocent)[0]
  mark(tab, "left", found[0])
  tab.click(innocent)
  submit(tab)

  expect stamp(tab) == "Slipped past"
  expect tab.texts(css(".remark")) == ["You sent it back, but not for everything."]
  expect ledger(tab) == "1 caught|100|1 missed|−50|1 false alarm|−40|This draft|10"
  expect tab.texts(css(".word.false-alarm")) == [innocent_text]
  expect tab.count(css(".right .notes .false-alarm")) == 1 and tab.count(css(".notes li")) == 3
  expect tab.count(css(".notes .missed")) == 1 and tab.count(css(".word.missed")) >= 1
}

test "a draft that's sent back with nothing caught was sent back for the wrong reasons" {
  tab = open_summit()
  player.raise_false_alarm(tab)
  submit(tab)
  expect stamp(tab) == "Slipped past" and tab.count(css(".notes .caught")) == 0
  expect tab.texts(css(".remark")) == ["You sent it back, for all the wrong reasons."]
}

test "signing copies that differ, and objecting to copies that agree, both cost points" {
  tab = open_summit()
  skip_to(tab, 2)
  submit(tab)
  expect stamp(tab) == "Signed in error" and ledger(tab) == "2 missed|−100|This draft|−100"

  tab.click("Next draft")
  skip_to(tab, 0)
  tab.click(word_at(tab, "left", 0, 2))
  tab.click(word_at(tab, "right", 0, 2))
  submit(tab)
  expect stamp(tab) == "Nothing wrong" and ledger(tab) == "1 false alarm|−40|This draft|−40"
}

test "catching everything and more is overzealous, and earns nothing for speed" {
  tab = open_summit()
  skip_to(tab, 2)
  mark_all(tab, "left")
  tab.click(player.innocent_word(tab, "right"))
  submit(tab)
  expect stamp(tab) == "Overzealous"
    and ledger(tab) == "2 caught|200|1 false alarm|−40|This draft|160"
}

test "a clean pair isn't signed for a player who runs out of time" {
  set_time_limit(2m)

  tab = open_summit()
  skip_to(tab, 0)
  wait(3m)
  expect stamp(tab) == "Out of time" and ledger(tab) == "This draft|0"
}

test "a click that was meant for a word as time ran out doesn't skip the news" {
  set_time_limit(2m)

  tab = open_summit()
  aimed_at = tab.bounding_box(word_at(tab, "left", 1, 1))
  wait(70.3s)
  expect tab.bounding_box("Next draft").overlaps(aimed_at)
  click_at(tab, middle(aimed_at))
  expect tab.is_visible("Out of time") and tab.count(css(".incident")) > 0
}

test "no control takes a click until the player can have seen that time ran out" {
  set_time_limit(2m)

  // The window is tall enough to have every control in reach.
  tab = open_sized(each(390, 1280), 2400)
  tab.click("Open the summit")
  wait(70.7s)
  review = tab.screen()
  for control in tab.bounding_boxes(css("button")) {
    click_at(tab, middle(control))
    expect tab.screen() == review
  }

  wait(0.5s)
  click_at(tab, middle(tab.bounding_box("Next draft")))
  expect tab.is_visible("Draft 2 of 6")
}

// These leave out the delegation's name, which only a screen reader gets.
fn excerpts(tab: BrowserTab, selector: Str) -> List<Text> {
  tab.texts(css(selector)).map(it => Text(it.cut_text(": ").1 else panic("it has a name")))
}

test "a miss makes the news, with an excerpt from each copy, and a catch doesn't" {
  tab = open_summit()
  skip_to(tab, 2)
  [caught, missed] = differences(tab) else panic("there are two")
  left = words(tab, "left", missed.passage).join(" ")
  right = words(tab, "right", missed.passage).join(" ")
  mark(tab, "right", caught)
  submit(tab)

  expect tab.count(css(".incident")) == 1 and tab.count(css(".quiet")) == 0
  story = tab.texts(css(".incident > div > p"))[0]
  expect story.ends_with(".") and story != tab.texts(css(".incident h3"))[0]
  [from_left, from_right] =
    excerpts(tab, ".excerpt").map(it => it.replace("…", "")) else panic("there are two")
  expect left.contains(from_left) and not right.contains(from_left)
  expect right.contains(from_right) and not left.contains(from_right)
}

test "an excerpt has an ellipsis just where words are left out" {
  set_time_limit(2m)

  tab = open_summit()
  var shapes = Set<(Bool, Bool)>()

  // It plays until it has missed a second word, a last word but one, and one in between.
  while shapes.size < 3 {
    found = differences(tab)
    copies =
      ["left", "right"].map(side => (side, found.map(it => words(tab, side, it.passage).join(" "))))
    submit(tab)
    for (side, articles) in copies {
      for i, excerpt in excerpts(tab, ".excerpt.{side}") {
        quoted = excerpt.replace("…", "")
        shape = (articles[i].starts_with(quoted), articles[i].ends_with(quoted))
        expect articles[i].contains(quoted)
        expect (not excerpt.starts_with("…"), not excerpt.ends_with("…")) == shape
        shapes.add(shape)
      }
    }

    tab.click("Carry on")
    if tab.is_visible("Open another summit") { tab.click("Open another summit") }
  }
}

test "with nothing missed, there's no news" {
  tab = open_summit()
  mark_all(tab, "left")
  submit(tab)
  expect tab.count(css(".incident")) == 0 and tab.is_visible("Nothing happens")
}

// Compares the corrections on one article with its two copies, after a draft that had no marks.
fn expect_true_corrections(tab: BrowserTab, passage: Int) {
  left = player.passage_selector("left", passage)
  right = player.passage_selector("right", passage)
  expect read_words(tab, "{left} .word:not(.missed)")
    == read_words(tab, "{right} .word:not(.missed)")

  for sheet in [left, right] {
    notes = tab.texts(css("{sheet} .notes li"))
    highlighted = read_words(tab, "{sheet} .word.missed")
    expect tab.count(css("{sheet} .after-gap")) == notes.count(note => note.contains("left out"))
    for note in notes.filter(it => it.contains("crept in")) {
      expect highlighted.any(word => word.ends_with(",") and note.contains(word.trim_suffix(",")))
    }
  }
}

test "the corrections, the news and the beads all point to where the copies differed" {
  set_time_limit(2m)

  var gaps = 0
  for _ in 0..3 {
    tab = open_summit()
    for round in 0..draft_count {
      found = differences(tab)
      submit(tab)
      for passage in 0..tab.count(css(".sheet.left .passage")) {
        expect_true_corrections(tab, passage)
      }

      gaps += tab.count(css(".after-gap"))

      numerals = ["I", "II", "III", "IV"]
      expect tab.texts(css("figcaption"))
        == found.map(it => "What you missed in Article {numerals[it.passage]}")
      bead = if found.is_empty() { "settled" } else { "troubled" }
      expect tab.count(css(".beads .{bead}:nth-of-type({round + 1})")) == 1
      tab.click("Carry on")
    }

    // Otherwise the first kinds to be missed would crowd out the rest.
    tab.store(:local, "dossier", none)
    tab.close()
  }

  expect gaps > 0
}
