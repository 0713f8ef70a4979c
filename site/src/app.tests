import test_tabs { css }
import ./player { differences, open_summit, word_at }

with test_tabs

test "the first draft has two articles in two copies, which differ" {
  tab = open_summit()
  expect tab.count(css(".passage")) == 4
  expect 1 <= differences(tab).size <= 2
}

test "a mark shows on its own word alone, and a second click rubs it out" {
  tab = open_summit()
  word = word_at(tab, "right", 1, 4)
  tab.click(word)
  expect tab.attribute(word, "aria-pressed") == "true"
  expect tab.count(css("[aria-pressed=true]")) == 1
  expect tab.is_visible("Send back with 1 mark") and not tab.is_visible("They agree: sign")

  tab.click(word)
  expect tab.count(css("[aria-pressed=true]")) == 0
  expect tab.is_visible("They agree: sign")
}
