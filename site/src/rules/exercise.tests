import ./drafting

fn set_for(aim: Aim, seed: Int, paper: Paper = :wide, is_clean: Bool = false) -> Exercise {
  var rng = random.new(seed)
  Exercise(aim, is_clean, drafting.shuffled_clauses(edit rng), paper, edit rng)
}

const straddler = Aim { kind: :doubled_word, zone: :end, must_straddle: true }

const every_aim = Kind.all.flat_map(kind => Zone.all.map(zone => Aim { kind, zone })) + [straddler]

// A lesson's last exercise has all but nine clauses to choose from, so a tenth is enough for
// `find_room` never to panic.
test "in a single round, at least ten clauses have room for each aim" (seed: u32, paper: Paper) {
  set_time_limit(2m)

  var rng = random.new(seed)
  for aim in every_aim {
    var count = 0
    for clause in clauses.stock {
      count += Int(room_in(draft.write_out(clause, edit rng), aim, paper, edit rng) is not none)
      if count == 10 { break }
    }

    expect count == 10
  }
}

test "a clause is written out again if its number can't be swapped, as 22 can't" {
  var rng = random.new(each(0..40))
  clause = Clause {
    ..clauses.stock[0],
    text: "Just <number> goats shall board the ferry each day.",
  }

  set = Exercise(Aim { kind: :swapped_digits, zone: :start }, false, [clause], :wide, edit rng)
  expect set.passage().article.alterations.map(it => it.slip) == [:swapped_digits(0)]
}

test "an exercise passes over a clause with no room, and doesn't settle for another position" {
  var rng = random.new(1)
  stock = [
    "Just 25 goats shall board the ferry each day.",
    "The ferry shall not carry over 25 goats.",
  ].map(text => Clause { ..clauses.stock[0], text })
  set = Exercise(Aim { kind: :swapped_digits, zone: :end }, false, stock, :wide, edit rng)
  expect set.passage().clause == stock[1]
}

test "a word that straddles ends one line and begins the next" (seed: u32, paper: Paper) {
  article = set_for(straddler, seed, paper: paper).passage().article
  lines = paper.lines(article, article.alterations[0].side)
  breaks = List.filled_by(lines.size - 1, i => (lines[i][lines[i].size - 1], lines[i + 1][0]))
  expect breaks.count(it => it.0.text() == it.1.text()) == 1
}

test "a clean pair has the very words and run that it would have had if altered" (
  seed: u32,
  paper: Paper,
  kind: Kind,
  zone: Zone,
) {
  clean = set_for(Aim { kind, zone }, seed, paper: paper, is_clean: true)
  altered = set_for(Aim { kind, zone }, seed, paper: paper)
  expect clean.passage().article.alterations.is_empty()
  expect clean.passage().article.agreed == altered.passage().article.agreed
  expect clean.run_start == altered.run_start
}

test "the alteration may be in either copy, and anywhere in the run but its ends" {
  aim = each(every_aim)
  sets = List.filled_by(60, seed => set_for(aim, seed))
  made = sets.map(it => it.passage().article.alterations[0])
  expect 10 <= made.count(it => it.side == :left) <= 50
  offsets = List.filled_by(60, i => made[i].place - sets[i].run_start)
  expect Set.of(offsets) == Set.of([1, 2, 3, 4, 5, 6])
}

test "an exercise earns one if it's right, a half with the tutor's help, and otherwise nothing" {
  (is_clean, is_helped, is_caught, has_false_alarm, halves) = each(
    (true, false, false, false, 2),
    (true, true, false, false, 1),
    (true, false, false, true, 0),
    (false, false, true, false, 2),
    (false, true, true, false, 1),
    (false, false, false, false, 0),
    (false, true, false, false, 0),
    (false, true, true, true, 0),
  )
  var set = set_for(straddler, 1, is_clean: is_clean)
  if is_helped { set.ask_tutor() }
  if is_caught {
    set.toggle(Mark { side: :left, place: set.passage().article.alterations[0].place })
  }

  if has_false_alarm { set.toggle(Mark { side: :right, place: 0 }) }
  expect set.earned() == halves
}
