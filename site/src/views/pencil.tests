import test_tabs { css, role }
import ../player { differences, open_summit, word_at }

test "a mark shows on its own word alone, and a second click rubs it out" with test_tabs {
  tab = open_summit()
  word = word_at(tab, "right", 1, 4)
  tab.click(word)
  expect tab.attribute(word, "aria-pressed") == "true"
  expect tab.count(css("[aria-pressed=true]")) == 1
  expect tab.is_visible("Send back with 1 mark") and not tab.is_visible("They agree: sign")

  tab.click(word)
  expect tab.count(css("[aria-pressed=true]")) == 0
  expect tab.is_visible("They agree: sign")
}

test "the arrows move along a line, and to the word straight above or below" {
  // No goat shall board the morning ferry      (0 to 6)
  // unless it is carrying a ticket.            (7 to 12)
  lines = Paper.wide.lines(
    Article("No goat shall board the morning ferry unless it is carrying a ticket."),
    :left,
  )
  expect cursor_after("ArrowRight", 6, lines) == 7 and cursor_after("ArrowLeft", 7, lines) == 6
  expect cursor_after("ArrowDown", 3, lines) == 10 and cursor_after("ArrowDown", 6, lines) == 12
  expect cursor_after("ArrowUp", 11, lines) == 4 and cursor_after("End", 2, lines) == 12
  expect cursor_after("ArrowUp", 2, lines) is none and cursor_after("ArrowDown", 9, lines) is none
  expect cursor_after("x", 2, lines) is none
}

test "the arrows go up and down among the words that begin on each line" {
  // Any gull in flight above the ferry is a passen-     (0 to 9)
  // ger, and owes 16 pence.                             (10 to 13)
  lines = Paper.narrow.lines(
    Article("Any gull in flight above the ferry is a passenger, and owes 16 pence."),
    :right,
  )
  expect cursor_after("ArrowRight", 9, lines) == 10 and cursor_after("ArrowLeft", 10, lines) == 9
  expect cursor_after("ArrowDown", 0, lines) == 10 and cursor_after("ArrowUp", 10, lines) == 1
  expect cursor_after("ArrowDown", 9, lines) == 13 and cursor_after("End", 2, lines) == 13
}

test "a draft can be marked and handed in from the keyboard" with test_tabs {
  tab = open_summit()
  found = differences(tab)
  for passage in 0..2 {
    tab.press("tab")
    expect tab.is_focused(word_at(tab, "left", passage, 0))
    for difference in found.filter(it => it.passage == passage) {
      tab.press("home")
      for _ in 0..difference.left { tab.press("right") }
      tab.press("space")
    }
  }

  tab.press("ctrl+enter")
  expect tab.texts(css(".stamp")) == ["Well spotted"]

  // A key that comes just too late doesn't skip the review.
  tab.press("enter")
  tab.press("ctrl+enter")
  expect tab.is_focused(css(".stamp"))
}

test "P calls a recess, after which the cursor is where it was" with test_tabs {
  tab = open_summit()
  tab.press("tab")
  tab.press("right")
  tab.press("p")
  expect tab.is_visible(role(:dialog, "Recess"))
  tab.press("escape")
  expect tab.is_focused(word_at(tab, "left", 0, 1))
}
