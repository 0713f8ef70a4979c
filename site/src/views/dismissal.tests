import test_tabs { css }
import ../player { mark_all, raise_false_alarm, submit }
import ../pupil { earn, grade, is_clean, open_lesson }

with test_tabs

// What the pupil does, and then what's said of an altered pair and of a clean one.
data Try { catches: Bool, objects: Bool, asks: Bool, if_altered: Text, if_clean: Text }

fn attempt(catches: Bool, objects: Bool, asks: Bool, if_altered: Str, if_clean: Str) -> Try {
  Try { catches, objects, asks, if_altered, if_clean }
}

const tries = [
  attempt(true, false, false, "Caught: 1", "Rightly signed: 1"),
  attempt(true, false, true, "Caught, tutor asked: ½", "Rightly signed, tutor asked: ½"),
  attempt(true, true, false, "Caught, 1 false alarm: 0", "1 false alarm: 0"),
  attempt(false, false, false, "Missed: 0", "Rightly signed: 1"),
  attempt(
    false,
    true,
    true,
    "Missed, 1 false alarm, tutor asked: 0",
    "1 false alarm, tutor asked: 0",
  ),
]

test "the last screen tells how each exercise went, and lists the incidents" {
  shift = each(0..tries.size)
  tab = open_lesson()
  var outcomes = List<Text>(), slips = List<Text>(), headlines = List<Text>()
  for i in 0..10 {
    way = tries[(i + shift) % tries.size]
    outcomes.push(if is_clean(tab) { way.if_clean } else { way.if_altered })
    if way.asks { tab.click("Ask the tutor") }
    if way.catches { mark_all(tab, "left") }
    if way.objects { raise_false_alarm(tab) }
    submit(tab)

    // A note reads "Caught. What happened (where)".
    note = tab.texts(css(".notes :is(.caught, .missed)")).first()
    slips.push(note.map(it => Text(it[8..].cut_text(" (").0)) else "The copies agreed")
    headlines.extend(tab.texts(css(".incident h3")))
    tab.click("Carry on")
  }

  (said, earned) = (tab.texts(css(".outcome")), tab.texts(css(".earned")))
  expect List.filled_by(said.size, i => "{said[i]}: {earned[i]}") == outcomes
  expect tab.texts(css("td .slip")) == slips and tab.texts(css(".headlines li")) == headlines
  expect tab.is_visible("You caused {headlines.size.with_noun("incident", "incidents")}")
  halves = 2 * earned.count(it => it == "1") + earned.count(it => it == "½")
  expect grade(tab) == ["{grade_text(halves)} out of 10"]
}

test "the tutor's remark suits the grade" {
  set_time_limit(2m)

  (halves, opening) = each(
    (20, "“Flawless."),
    (19, "“Very nearly perfect"),
    (17, "“Very nearly perfect"),
    (16, "“Sound work"),
    (14, "“Sound work"),
    (13, "“Passable"),
    (10, "“Passable"),
    (9, "“Your eyes were open"),
    (5, "“Your eyes were open"),
    (4, "“I once taught a haddock"),
    (1, "“I once taught a haddock"),
    (0, "“Nothing at all."),
  )
  tab = open_lesson()
  earn(tab, halves)
  expect tab.texts(css("blockquote"))[0].starts_with(opening)
}
