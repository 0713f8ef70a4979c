import test_tabs { BrowserTab, css }
import ../player { differences, mark_all, raise_false_alarm, submit, word_at, words }
import ../pupil { finish, get_right, grade, is_clean, lit, open_lesson, skip_clean }

with test_tabs

fn advice(tab: BrowserTab) -> Text { tab.texts(css(".tutor [role=status]"))[0] }

fn expect_no_second_hint(tab: BrowserTab) {
  before = (lit(tab, "left"), lit(tab, "right"), advice(tab))
  expect tab.is_disabled("Ask the tutor") and tab.is_focused("Ask the tutor")
  tab.press("enter")
  expect (lit(tab, "left"), lit(tab, "right"), advice(tab)) == before
}

test "a clean pair has the same eight words lit in each copy, and signing it earns a half" {
  tab = open_lesson(kind: "Doubled words")
  while not is_clean(tab) { get_right(tab, 1) }
  expect tab.count(css(".dimmed, .lit")) == 0 and not tab.is_disabled("Ask the tutor")
  tab.click("Ask the tutor")
  expect lit(tab, "left").size == 8 and lit(tab, "right") == lit(tab, "left")
  expect words(tab, "left", 0).join(" ").contains(lit(tab, "left").join(" "))
  expect_no_second_hint(tab)
  expect finish(tab) == "½"
}

test "a doubled word is lit with both its neighbors, among nine words and eight" {
  tab = open_lesson(kind: "Doubled words")
  skip_clean(tab)
  tab.click("Ask the tutor")
  [short, long] = [lit(tab, "left"), lit(tab, "right")].sorted_by(it => it.size) else panic("two")
  expect short.size == 8 and long.size == 9
  twins = List.filled_by(8, i => long[i] == long[i + 1])
  expect twins.find(true) is some(at) and 1 <= at <= 6 and long[..at] + long[at + 1..] == short
  expect_no_second_hint(tab)

  // The next exercise has a hint of its own to give.
  expect finish(tab) == "0"
  expect tab.count(css(".dimmed, .lit")) == 0 and not tab.is_disabled("Ask the tutor")
}

test "the tutor says where the run begins and ends, in the same way for every pair" {
  tab = open_lesson()
  for _ in 0..10 {
    tab.click("Ask the tutor")
    run = lit(tab, "left")
    first = words(tab, "left", 0).size - tab.count(css(".left .lit")) - dimmed_after_run(tab)
    expect advice(tab)
      == "Read from “{bare(run[0])}” (word {first + 1}) to “{bare(run[run.size - 1])}” "
        + "(word {first + 8}). If there's anything to find, it's there."
    expect tab.texts(css(`[aria-description$="begins here"]`)) == [run[0], run[0]]
    expect tab.texts(css(`[aria-description$="ends here"]`)) == run.last_items(1).repeat(2)
    expect differences(tab).all(it => first < it.left <= first + 7)
    _ = finish(tab)
  }
}

fn dimmed_after_run(tab: BrowserTab) -> Int {
  tab.count(css(".left .lit ~ .dimmed, .left .line:has(.lit) ~ .line .dimmed"))
}

test "marks stay, and a dimmed word can still be marked" {
  tab = open_lesson()
  skip_clean(tab)
  mark_all(tab, "right")
  tab.click("Ask the tutor")
  expect tab.count(css(".right .lit[aria-pressed=true]")) == 1

  is_first_dimmed = tab.attribute(word_at(tab, "left", 0, 0), "aria-description") == "Dimmed"
  tab.click(
    word_at(tab, "left", 0, if is_first_dimmed { 0 } else { words(tab, "left", 0).size - 1 })
  )
  expect tab.count(css(".left .dimmed[aria-pressed=true]")) == 1
  submit(tab)
  expect tab.texts(css(".stamp")) == ["Overzealous"] and tab.texts(css(".total dd")) == ["0"]
}

test "five unaided, three helped, a false alarm and a miss make 6½, with one incident" {
  tab = open_lesson()
  var altered = 0, right = 0, incidents = 0
  for _ in 0..10 {
    if not is_clean(tab) { altered += 1 }
    if not is_clean(tab) and altered <= 2 {
      if altered == 1 {
        mark_all(tab, "left")
        raise_false_alarm(tab)
      }
    } else {
      right += 1
      if right > 5 { tab.click("Ask the tutor") }
      mark_all(tab, "right")
    }

    submit(tab)
    incidents += tab.count(css(".incident"))
    tab.click("Carry on")
  }

  expect grade(tab) == ["6½ out of 10"] and incidents == 1
  expect [".settled", ".helped", ".troubled"].map(it => tab.count(css(it))) == [5, 3, 2]
}
