import test_tabs { BrowserTab, css }
import ../player { mark_all, open_summit, submit }
import ../pupil { get_right, open_lesson }

with test_tabs

fn headline(tab: BrowserTab) -> Text { tab.texts(css(".newspaper h3")).join("|") }

test "a summit with no miss has quiet news, and the typists watch until its last draft" {
  tab = open_summit()
  var headlines = List<Text>()
  for number in 1..=6 {
    mark_all(tab, "left")
    submit(tab)
    headlines.push(headline(tab))
    expect tab.texts(css(".outlook"))
      == if number < 6 { ["The typists know of no weakness. They are watching."] } else { [] }
    tab.click("Carry on")
  }

  expect headlines[1] == "Goat eats grass" and headlines[5] == "Editor begs for scandal"
}

test "a lesson with no miss ends on a correction" {
  tab = open_lesson()
  get_right(tab, 9)
  mark_all(tab, "left")
  submit(tab)
  expect headline(tab) == "Correction"
}
