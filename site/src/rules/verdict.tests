import ./article { Alteration }
import ./samples { grazing }

fn clean_desk() -> Desk {
  Desk(Draft { paper: :wide, passages: [grazing([])] }, 60_000)
}

// The first article has swapped digits at place 3, and the second has lost the comma at place 14.
fn altered_desk() -> Desk {
  passages: List<draft.Passage> = [
    grazing([Alteration { place: 3, side: :right, slip: :swapped_digits(0) }]),
    grazing([Alteration { place: 14, side: :left, slip: :dropped_comma }]),
  ]
  Desk(Draft { paper: :wide, passages }, 60_000)
}

test "signing copies that agree earns the signature and a share of the speed bonus" {
  var desk = clean_desk()
  desk.spend(15_000)
  expect judge(desk).score.points() == 150 + 75
}

test "copies that agree earn nothing if the clock runs out before they're signed" {
  var desk = clean_desk()
  desk.spend(90_000)
  expect judge(desk).score.ending == :timed_out
  expect judge(desk).score.points() == 0
}

test "objecting to copies that agree costs points, unless the mark is rubbed out" {
  var desk = clean_desk()
  desk.toggle(0, Mark { side: :left, place: 3 })
  expect judge(desk).score.points() == -40
  desk.toggle(0, Mark { side: :left, place: 3 })
  expect judge(desk).score.points() == 250
}

test "signing copies that differ misses everything" {
  expect judge(altered_desk()).score.ending == :signed
  expect judge(altered_desk()).score.points() == -100
}

test "a mark counts in its own article alone, and still counts when time is up" {
  var desk = altered_desk()
  desk.toggle(0, Mark { side: :left, place: 3 })
  desk.toggle(0, Mark { side: :left, place: 14 })
  desk.spend(each(0, 60_000))
  expect judge(desk).score.points() == 100 - 50 - 40
}

test "marking every word loses points" {
  var desk = altered_desk()
  for place in 0..24 {
    for passage in 0..2 { desk.toggle(passage, Mark { side: :left, place }) }
  }

  expect judge(desk).score.points() == 200 - 45 * 40
}

test "the typists learn each alteration's kind and zone, and whether it was missed" {
  var desk = altered_desk()
  desk.toggle(0, Mark { side: :left, place: 3 })
  expect judge(desk).sightings() == [
    Sighting { kind: :swapped_digits, zone: :start, was_missed: false },
    Sighting { kind: :comma, zone: :end, was_missed: true },
  ]
}
