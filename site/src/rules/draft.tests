import ./dossier { Sighting }
import ./line_breaks

type Few = Int where 0 <= it <= 4

fn random_draft(seed: Int, paper: Paper, count: Size, dossier: Dossier) -> Draft {
  var rng = random.new(seed)
  type_up(drafting.shuffled_clauses(edit rng)[..2], paper, count, dossier, edit rng)
}

fn alterations(draft: Draft) -> List<Alteration> {
  draft.passages.flat_map(it => it.article.alterations)
}

fn zones(draft: Draft) -> List<Zone> {
  draft.passages.flat_map(passage => {
    passage.article.alterations.map(it => draft.paper.zone(passage.article, it.side, it.place))
  })
}

// The fewest words to insert, delete or replace, by the textbook method.
fn distance(from: [Text], to: [Text]) -> Int {
  var row = List.filled_by(to.size + 1, j => Int(j))
  for i, word in from {
    var next: List<Int> = [i + 1]
    for j, other in to {
      next.push(min(min(next[j], row[j + 1]) + 1, row[j] + (if word == other { 0 } else { 1 })))
    }

    row = next
  }

  row[to.size]
}

fn typeset_words(draft: Draft, side: article.Side) -> List<Text> {
  draft.passages
    .flat_map(it => draft.paper.lines(it.article, side).flat_map(line_breaks.words_on))
    .map(it => it.text)
}

test "the typeset copies are exactly as many edits apart as were asked for" (
  seed: u32,
  paper: Paper,
  count: Few,
) {
  draft = random_draft(seed, paper, count, Dossier {})
  expect alterations(draft).size == count
  expect distance(typeset_words(draft, :left), typeset_words(draft, :right)) == count
}

// While a draft has fewer than two alterations an article, some article has one at most. That rules
// out five of its places, so a sixth is enough for `add_alteration` never to panic.
test "every clause has room for a second alteration, wherever its first is" (seed: u32) {
  var rng = random.new(seed)
  for clause in clauses.stock {
    unaltered = write_out(clause, edit rng).article
    open_places = List.filled_by(unaltered.agreed.size, place => place).count(place => {
      var trial = copy unaltered
      trial.alter(Alteration { place, side: :left, slip: :added_comma })
    })

    expect open_places >= 2 * article.spacing
  }
}

test "typists who run out of draws settle for a comma" (seed: u32, paper: Paper) {
  var rng = random.new(seed)
  var draft = random_draft(seed, paper, 0, Dossier {})
  for _ in 0..4 { draft.add_alteration(Dossier {}, edit rng, most_draws: 0) }
  expect alterations(draft).map(it => it.slip.kind()) == List.filled(4, Kind.comma)
}

test "a draft is dealt in full even if the player's blind spot can't be planted in it" (seed: u32) {
  var rng = random.new(seed)
  wordy = Clause { ..clauses.stock[0], text: "No goat shall board the ferry unless it has a hat." }
  sightings =
    Kind.all.map(kind => Sighting { kind, zone: :end, was_missed: kind == :swapped_digits })
  draft = type_up([wordy], :wide, 2, Dossier { sightings: sightings.repeat(12) }, edit rng)
  expect alterations(draft).size == 2
}

test "an alteration lands in the zone that was drawn, if there's room" (
  seed: u32,
  paper: Paper,
  zone: Zone,
) {
  var rng = random.new(seed)
  var draft = random_draft(seed, paper, 0, Dossier {})
  expect draft.plant(:comma, zone, edit rng)
  expect zones(draft) == [zone]
}

test "an alteration goes elsewhere on the line if its zone has no room for its kind" {
  var rng = random.new(1)
  clause = Clause { ..clauses.stock[0], text: "Just 25 goats shall board the ferry." }
  var draft = type_up([clause], :wide, 0, Dossier {}, edit rng)
  expect draft.plant(:swapped_digits, :end, edit rng) and zones(draft) == [:start]
  expect not draft.plant(:swapped_digits, :start, edit rng)
}

// The kind and zone of the alterations in 150 drafts, which have two each.
fn sample(dossier: Dossier) -> List<(Kind, Zone)> {
  List.filled_by(150, seed => random_draft(seed, :wide, 2, dossier)).flat_map(draft => {
    draft.passages.flat_map(passage => passage.article.alterations.map(it => {
      (it.slip.kind(), draft.paper.zone(passage.article, it.side, it.place))
    }))
  })
}

test "with an empty dossier, every kind and zone gets about its share" {
  seen = sample(Dossier {})
  for kind in Kind.all { expect 40 <= seen.count(it => it.0 == kind) <= 80 }
  for zone in Zone.all { expect 75 <= seen.count(it => it.1 == zone) <= 125 }
}

test "drafts favor whichever kind the player overlooks, and still have the others" {
  weak = each(Kind.all)
  sightings = Kind.all.map(kind => Sighting { kind, zone: :middle, was_missed: kind == weak })
  seen = sample(Dossier { sightings: sightings.repeat(3) })
  expect seen.count(it => it.0 == weak) >= 150
  for kind in Kind.all { expect seen.any(it => it.0 == kind) }
}

test "drafts favor whichever part of the line the player overlooks, and still use the others" {
  weak = each(Zone.all)
  sightings = Zone.all.map(zone => Sighting { kind: :comma, zone, was_missed: zone == weak })
  seen = sample(Dossier { sightings: sightings.repeat(3) })
  expect seen.count(it => it.1 == weak) >= 190
  for zone in Zone.all { expect seen.any(it => it.1 == zone) }
}

test "alterations fall in both copies and all through the text, so no part can be skipped" {
  drafts = List.filled_by(150, seed => random_draft(seed, :wide, 2, Dossier {}))
  made = drafts.flat_map(alterations)

  // Each of these should be about half of the 300.
  expect 120 <= made.count(it => it.side == :left) <= 180
  expect 120 <= drafts.sum(it => it.passages[0].article.alterations.size) <= 180
  expect 120 <= made.count(it => it.place < 12) <= 180

  // Otherwise the copy with the comma would always be the right one, or always the wrong one.
  expect made.count(it => it.slip == :added_comma) >= 15
  expect made.count(it => it.slip == :dropped_comma) >= 15
}
