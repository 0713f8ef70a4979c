import test_tabs { css, open_tab, role }
import ../device { sighting_count, store_dossier }
import ../player { submit }
import ../pupil { card, earn, finish, get_right, grade, open_lesson, pick }
import ../rules/dossier { Sighting }

with test_tabs

test "a new card has no grades" {
  tab = open_tab("/")
  tab.click("Night school")
  expect card(tab) == [] and tab.is_visible(role(:img, "No grades"))
}

test "the card charts the last five grades of the subject, and a goat can't eat it" {
  set_time_limit(2m)

  tab = open_tab("/")
  store_dossier(tab, [Sighting { kind: :comma, zone: :end, was_missed: true }])
  pick(tab, "Changed commas", "Anywhere")
  tab.click("Begin the lesson")
  for i, halves in [6, 8, 11, 14, 16, 20] {
    if i > 0 { tab.click("Same subject again") }
    earn(tab, halves)
    expect card(tab).size == min(i + 1, 5) and card(tab).last() == grade_text(halves)
  }

  kept: List<Text> = ["4", "5½", "7", "8", "10"]
  expect card(tab) == kept and tab.is_visible(role(:img, "Grades, oldest first: 4, 5½, 7, 8, 10"))
  heights = List.filled_by(
    5,
    i => tab.attribute(css(".report-card g:nth-of-type({i + 1}) .bar"), "height") else "",
  )
  expect heights == ["48", "66", "84", "96", "120"]

  tab.click("First screen")
  tab.click("Your dossier")
  tab.click("Feed it to a goat")
  tab.click("Feed the goat")
  tab.reload()
  pick(tab, "Changed commas", "Start")
  expect card(tab) == [] and sighting_count(tab) == 0
  tab.click("Anywhere")
  expect card(tab) == kept
  tab.click("Any kind")
  expect card(tab) == []
}

test "a grade is recorded as soon as the tenth exercise is in, and not before" {
  is_tenth_in = each(false, true)
  tab = open_lesson()
  get_right(tab, 9)
  player.raise_false_alarm(tab)
  if is_tenth_in { submit(tab) }
  tab.store(:local, "summit", none)
  tab.reload()
  tab.click("Night school")
  expect card(tab) == if is_tenth_in { ["9"] } else { [] }
}

test "a grade of nothing is still on the card" {
  tab = open_lesson()
  earn(tab, 0)
  expect grade(tab) == ["0 out of 10"] and card(tab) == ["0"]
}
