import ./dossier { Sighting }

type Few = Int where 0 <= it <= 4

fn random_draft(seed: Int, paper: Paper, count: Size, dossier: Dossier) -> Draft {
  var rng = random.new(seed)
  type_up(drafting.shuffled_clauses(edit rng)[..2], paper, count, dossier, edit rng)
}

// The fewest words to insert, delete or replace, by the textbook method.
fn distance(from: [Text], to: [Text]) -> Int {
  var row = List.filled_by(to.size + 1, j => Int(j))
  for i, word in from {
    var next: List<Int> = [i + 1]
    for j, other in to {
      next.push(min(min(next[j], row[j + 1]) + 1, row[j] + (if word == other { 0 } else { 1 })))
    }

    row = next
  }

  row[to.size]
}

fn typeset_words(draft: Draft, side: article.Side) -> List<Text> {
  draft.passages.flat_map(it => draft.paper.lines(it.article, side).flatten()).map(it => it.text)
}

test "the typeset copies are exactly as many edits apart as were asked for" (
  seed: u32,
  paper: Paper,
  count: Few,
) {
  draft = random_draft(seed, paper, count, Dossier {})
  expect draft.alteration_count() == count
  expect distance(typeset_words(draft, :left), typeset_words(draft, :right)) == count
}

// The kind and zone of the alterations in 150 drafts, which have two each.
fn sample(dossier: Dossier) -> List<(Kind, Zone)> {
  List.filled_by(150, seed => random_draft(seed, :wide, 2, dossier)).flat_map(draft => {
    draft.passages.flat_map(passage => passage.article.alterations.map(it => {
      (it.slip.kind(), draft.paper.zone(passage.article, it.side, it.place))
    }))
  })
}

test "with an empty dossier, every kind and zone gets about its share" {
  seen = sample(Dossier {})
  for kind in Kind.all { expect 40 <= seen.count(it => it.0 == kind) <= 80 }
  for zone in Zone.all { expect 75 <= seen.count(it => it.1 == zone) <= 125 }
}

test "drafts favor whichever kind the player overlooks, and still have the others" {
  weak = each(Kind.all)
  sightings = Kind.all.map(kind => Sighting { kind, zone: :middle, was_missed: kind == weak })
  seen = sample(Dossier { sightings: sightings.repeat(3) })
  expect seen.count(it => it.0 == weak) >= 150
  for kind in Kind.all { expect seen.any(it => it.0 == kind) }
}

test "drafts favor whichever part of the line the player overlooks, and still use the others" {
  weak = each(Zone.all)
  sightings = Zone.all.map(zone => Sighting { kind: :comma, zone, was_missed: zone == weak })
  seen = sample(Dossier { sightings: sightings.repeat(3) })
  expect seen.count(it => it.1 == weak) >= 190
  for zone in Zone.all { expect seen.any(it => it.1 == zone) }
}
