// Divided words on the page.
import test_tabs { BrowserTab, css, wait }
import ./device { open_saved, open_sized }
import ./layout { expect_fit }
import ./player { differences, lines_shown, submit, word_at, words }
import ./pupil { finish, lit }
import ./rules/article { Article }
import ./rules/briefcase
import ./rules/dossier { Dossier }
import ./rules/lesson { Lesson }
import ./rules/subject { Subject }
import ./rules/typeset { Paper, Zone }

with test_tabs

const upper = ".sheet.right .line:has(+ * > .lower-half) > :last-child"
const lower = ".sheet.right .lower-half"

// Opens the first lesson on dropped letters whose first exercise has just one divided word, which
// is the one with the slip.
fn open_at_divided_slip(zone: Zone) -> BrowserTab {
  var seed = 0
  loop {
    lesson = Lesson(seed, Subject { kind: :dropped_letter, zone }, :narrow, Dossier {})
    if lesson.stage is :reading(first) and has_divided_slip(first.passage().article) {
      return open_saved(briefcase.pack_lesson(lesson))
    }

    seed += 1
  }
}

fn has_divided_slip(article: Article) -> Bool {
  [slip] = article.alterations else return false
  divided = Paper.narrow.lines(article, :right).flatten().filter(it => not it.begins_word())
  slip.side == :right and divided.map(it => it.word.place) == [slip.place]
}

fn halves(tab: BrowserTab) -> List<Text> { tab.texts(css(upper)) + tab.texts(css(lower)) }

test "either half marks both, as one mark, and either rubs it out" {
  (first, second) = (each(upper, lower), each(upper, lower))
  tab = open_at_divided_slip(:end)
  tab.click(css(first))
  expect tab.texts(css("[aria-pressed=true]")) == halves(tab) and halves(tab).size == 2
  expect tab.is_visible("Send back with 1 mark") and tab.is_focused(css(upper))
  wait(1s)
  tab.click(css(second))
  expect tab.count(css("[aria-pressed=true]")) == 0 and tab.is_visible("They agree: sign")
}

test "a slip is caught from either half, and is said to be where the half that has it is" {
  (zone, half) = (each(Zone.start, Zone.end), each(upper, lower))
  tab = open_at_divided_slip(zone)
  (lines, shown) = (lines_shown(tab, "right", 0), halves(tab))
  [slip] = differences(tab) else panic("there's one")
  agreed = words(tab, "left", 0)[slip.left]
  expect if zone == :end {
    agreed.ends_with(shown[1])
  } else {
    agreed.starts_with(shown[0].trim_suffix("-"))
  }

  tab.click(css(half))
  tab.reload()
  submit(tab)
  expect tab.texts(css(".stamp")) == ["Well spotted"] and lines_shown(tab, "right", 0) == lines
  expect tab.texts(css(".right .word.caught.marked")) == shown
  expect tab.texts(css(".notes li"))[0].ends_with("({zone.name} of the line)")
}

test "the tutor lights both halves, and counts them as one of his eight words" {
  tab = open_at_divided_slip(:start)
  tab.click("Ask the tutor")
  expect tab.count(css(".right .lit")) == 9 and lit(tab, "right").size == 8
  expect tab.count(css("{upper}.lit, {lower}.lit")) == 2
}

test "the arrows stop once on a divided word, which a screen reader gets whole" {
  tab = open_at_divided_slip(:end)
  [slip] = differences(tab) else panic("there's one")
  copy_words = words(tab, "right", 0)
  expect tab.attribute(css(upper), "aria-label") == copy_words[slip.right]
  expect tab.attribute(css(lower), "aria-hidden") == "true"

  tab.press("tab")
  tab.press("tab")
  for at in 0..copy_words.size {
    expect tab.is_focused(word_at(tab, "right", 0, at))
    expect tab.count(css(".right .word[tabindex='0']")) == 1
    if at == slip.right { tab.press("space") }
    tab.press("right")
  }

  expect finish(tab) == "1"
}

// How many printed articles have been read, and how many of those had a divided word.
data Printing { articles: Int = 0, divided: Int = 0 }

// Hands in the copies that are in sight, and goes on.
fn inspect_printing(tab: BrowserTab, edit seen: Printing) {
  expect_fit(tab)
  expect not tab.texts(css(".left .word")).any(it => it.ends_with("-"))
  articles = tab.texts(css(".right .lines"))
  seen.articles += articles.size
  seen.divided += articles.count(it => it.has('-'))

  lines = player.copies(tab)
  submit(tab)
  expect player.copies(tab) == lines
  expect_fit(tab)
  tab.click("Carry on")
}

test "of 300 articles, one in ten or more has a divided word, and every line fits" {
  set_time_limit(10m)

  tab = open_sized(each(1280, 390), 800)
  var seen = Printing {}
  for summit in 0..15 {
    tab.click(if summit == 0 { "Open the summit" } else { "Open another summit" })
    for _ in 0..6 { inspect_printing(tab, edit seen) }
  }

  in_summits = seen.divided
  pupil.pick(tab, "Any kind", "Anywhere")
  for lesson in 0..3 {
    tab.click(if lesson == 0 { "Begin the lesson" } else { "Same subject again" })
    for _ in 0..10 { inspect_printing(tab, edit seen) }
  }

  expect seen.articles == 300 and seen.divided >= 30 and seen.divided > in_summits
}
