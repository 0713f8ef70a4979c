import test_tabs { BrowserTab, css, open_tab }
import ../device { saved_dossier, sighting_count, store_dossier }
import ../player { differences, mark_all, open_summit, submit }
import ../rules/dossier { Sighting }

with test_tabs

fn open_dossier_of(sightings: List<Sighting>) -> BrowserTab {
  tab = open_summit()
  submit(tab)
  store_dossier(tab, sightings)
  tab.click("Your dossier")
  tab
}

test "the chart counts misses by kind and by place, and gives the odds" {
  tab = open_dossier_of([
    Sighting { kind: :comma, zone: :start, was_missed: false },
    Sighting { kind: :dropped_letter, zone: :end, was_missed: true },
    Sighting { kind: :dropped_letter, zone: :end, was_missed: true },
    Sighting { kind: :dropped_letter, zone: :end, was_missed: false },
  ])
  expect tab.texts(css(".cell")).join("|") == "0 of 1|–|–|–|–|–|–|–|–|–|–|2 of 3|–|–|–"
  expect tab.attribute(css(".cell.clear .heat"), "opacity") == "0"
  expect (tab.attribute(css(".cell[aria-label$='2 of 3'] .heat"), "opacity") else "").starts_with(
    "0.66"
  )

  // The weights are 225 for commas and the start, 662 for letters and the end, and otherwise 350.
  expect tab.texts(css(".kind-odds")) == ["12%", "18%", "18%", "34%", "18%"]
  expect tab.texts(css(".zone-odds")) == ["18%", "28%", "54%"]
  expect tab.texts(css("dialog .outlook"))
    == ["Expect more dropped letters, and more slips at the end of a line."]
}

test "a good reader who misses one comma in four, and nothing else, is told so" {
  caught =
    Kind.all.flat_map(kind => Zone.all.map(zone => Sighting { kind, zone, was_missed: false }))
  missed = Zone.all.map(zone => Sighting { kind: :comma, zone, was_missed: true })
  tab = open_dossier_of(caught.repeat(3) + missed)
  expect tab.texts(css(".kind-odds")) == ["41%", "15%", "15%", "15%", "15%"]
  expect tab.texts(css("dialog .outlook")) == ["Expect more changed commas."]
}

test "the outlook denies any weakness just if nothing was missed" (
  caught: List<(Kind, Zone)>,
  missed: List<(Kind, Zone)>,
) {
  // Misses that are spread evenly favor nothing, and would seldom be drawn.
  evenly = Kind.all.flat_map(kind => Zone.all.map(zone => (kind, zone))).repeat(each(0, 1))
  var dossier = Dossier {}
  dossier.record(caught.map(((kind, zone)) => Sighting { kind, zone, was_missed: false }))
  dossier.record((missed + evenly).map(((kind, zone)) => Sighting { kind, zone, was_missed: true }))
  expect outlook(dossier).contains("no weakness") == (missed + evenly).is_empty()
}

test "the dossier is only destroyed if the player confirms it" {
  tab = open_dossier_of([Sighting { kind: :comma, zone: :start, was_missed: true }])
  tab.click("Feed it to a goat")
  tab.click("Cancel")
  expect sighting_count(tab) == 1

  tab.click("Feed it to a goat")
  tab.click("Feed the goat")
  expect saved_dossier(tab) == Dossier {} and tab.is_disabled("Feed it to a goat")
  expect tab.texts(css(".kind-odds")) == ["20%", "20%", "20%", "20%", "20%"]
}

test "two tabs that take turns both add to the dossier, which outlasts a reload" {
  careless = open_summit()
  missed = differences(careless).size
  submit(careless)
  careful = open_tab("/")
  careful.click("Next draft")
  while differences(careful).is_empty() {
    submit(careful)
    careful.click("Next draft")
  }

  caught = differences(careful).size
  mark_all(careful, "right")
  submit(careful)
  careless.reload()
  expect saved_dossier(careless)?.tally(_ => true) == Tally { caught, missed }
}

test "both the first draft and the next follow the saved dossier" {
  set_time_limit(4m)

  round = each(0, 1)
  sightings = Kind.all.flat_map(kind => {
    is_weak = kind == :doubled_word
    zone = if is_weak { Zone.end } else { Zone.start }
    List.filled(12, Sighting { kind, zone, was_missed: is_weak })
  })

  tab = open_tab("/")
  var notes = List<Text>()
  while notes.size < 60 {
    store_dossier(tab, sightings)
    tab.click("Open the summit")
    submit(tab)
    if round == 1 {
      tab.click("Next draft")
      submit(tab)
    }

    notes.extend(tab.texts(css(".notes .missed")))
    tab.store(:local, "summit", none)
    tab.reload()
  }

  // With no dossier, these would be a fifth and a third.
  expect notes.count(note => note.contains("typed twice")) * 2 > notes.size
  expect notes.count(note => note.contains("end of the line")) * 2 > notes.size
}

test "a damaged dossier, or storage that's full, doesn't stop the game" {
  tab = open_tab("/")
  tab.store(:local, "dossier", `{"sightings":[{"kind":"semicolon"}]}`)
  tab.set_storage_full(each(false, true))
  tab.click("Open the summit")
  submit(tab)
  tab.click("Next draft")
  expect tab.is_visible("Draft 2 of 6")
}
