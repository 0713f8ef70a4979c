// What the typists know of the player's blind spots, and the odds that they take from it.
import json { Json }
import random { Rng }
import ./slips { Kind }
import ./typeset { Zone }

// Older sightings are forgotten, so that the odds follow a player who improves.
pub const memory = 60

pub data Sighting { kind: Kind, zone: Zone, was_missed: Bool }
pub Sighting is Json

pub data Dossier { sightings: List<Sighting> = [] }
pub Dossier is Json

pub fn Dossier.record(edit self, sightings: [Sighting]) {
  claim @sightings.size == min(old @sightings.size + sightings.size, memory)
  claim (old @sightings + sightings).ends_with(@sightings)

  @sightings.extend(sightings)
  @sightings.remove_range(0, max(0, @sightings.size - memory))
}

pub data Tally { caught: Size, missed: Size }

pub fn Tally.seen(self) -> Int { @caught + @missed }

pub fn Dossier.tally(self, counts: fn(Sighting) -> Bool) -> Tally {
  Tally {
    caught: @sightings.count(it => counts(it) and not it.was_missed),
    missed: @sightings.count(it => counts(it) and it.was_missed),
  }
}

// Every kind and zone has this much weight at least, so that none is ever ruled out.
const least_weight = 100

// The rest is the share that the player misses, in thousandths. That starts from one imaginary
// sighting that was a quarter missed, so a single real one doesn't settle it.
fn Tally.weight(self) -> Int {
  claim 100 <= result < 1100

  least_weight + thousandths(4 * @missed + 1, 4 * @caught + 3)
}

fn thousandths(part: Int, rest: Int) -> Int { 1000 * part / (part + rest) }

// These are in the order of `Kind.all` and of `Zone.all`.
fn Dossier.kind_tallies(self) -> List<Tally> { Kind.all.map(kind => @tally(it => it.kind == kind)) }

fn Dossier.zone_tallies(self) -> List<Tally> { Zone.all.map(zone => @tally(it => it.zone == zone)) }

pub fn Dossier.kind_weights(self) -> List<Int> {
  claim result.size == Kind.all.size
  claim every kind: Kind { result[Int(kind)] == @tally_of_kind(kind).weight() }

  @kind_tallies().map(it => it.weight())
}

pub fn Dossier.zone_weights(self) -> List<Int> {
  claim result.size == Zone.all.size
  claim every zone: Zone { result[Int(zone)] == @tally_of_zone(zone).weight() }

  @zone_tallies().map(it => it.weight())
}

// These count the sightings without `tally`, which they check.
spec fn Dossier.tally_of_kind(self, kind: Kind) -> Tally {
  Tally {
    caught: @sightings.count(it => it.kind == kind and not it.was_missed),
    missed: @sightings.count(it => it.kind == kind and it.was_missed),
  }
}

spec fn Dossier.tally_of_zone(self, zone: Zone) -> Tally {
  Tally {
    caught: @sightings.count(it => it.zone == zone and not it.was_missed),
    missed: @sightings.count(it => it.zone == zone and it.was_missed),
  }
}

// Had the player missed an alteration that they caught, its kind and its zone would weigh more,
// and all the others the same.
pub proof fn every_miss_tips_the_odds(careful: Dossier, careless: Dossier, at: Size) {
  require at < careful.sightings.size <= memory and not careful.sightings[at].was_missed

  spec seen = careful.sightings[at]

  require careless.sightings
    == careful.sightings.with_item_at(at, Sighting { ..seen, was_missed: true })

  claim every kind: Kind {
    before = careful.kind_weights()[Int(kind)]
    after = careless.kind_weights()[Int(kind)]
    if kind == seen.kind { after > before } else { after == before }
  }

  claim every zone: Zone {
    before = careful.zone_weights()[Int(zone)]
    after = careless.zone_weights()[Int(zone)]
    if zone == seen.zone { after > before } else { after == before }
  }

  a_miss_outweighs_a_catch(careless.tally_of_kind(seen.kind), careful.tally_of_kind(seen.kind))
  a_miss_outweighs_a_catch(careless.tally_of_zone(seen.zone), careful.tally_of_zone(seen.zone))
}

pub proof fn a_miss_outweighs_a_catch(overlooked: Tally, noticed: Tally) {
  require overlooked.missed > noticed.missed
  require overlooked.caught + overlooked.missed == noticed.caught + noticed.missed <= memory
  claim overlooked.weight() > noticed.weight()
}

// The lean is large enough to notice, and a single sighting starts it.
pub proof fn a_blind_spot_weighs_far_more(overlooked: Tally, noticed: Tally) {
  require overlooked.caught == 0 and 0 < overlooked.missed <= memory
  require noticed.missed == 0 and noticed.caught <= memory
  claim overlooked.weight() >= 2 * noticed.weight()
}

pub proof fn what_is_overlooked_weighs_more(overlooked: Tally, noticed: Tally) {
  require overlooked.missed >= noticed.missed and overlooked.caught <= noticed.caught
  claim overlooked.weight() >= noticed.weight()
}

// Each position holds as many of the raffle's tickets as its weight.
fn ticket_holder(weights: [Int], ticket: Int) -> Size {
  require 0 <= ticket < weights.sum()
  claim result < weights.size
  claim weights[..result].sum() <= ticket < weights[..result].sum() + weights[result]

  var rest = ticket
  for i, weight in weights {
    if rest < weight { return i }
    rest -= weight
  }

  panic("the ticket is less than the sum of the weights")
}

fn raffle(weights: [Int], edit rng: Rng) -> Size {
  ticket_holder(weights, rng.below(weights.sum()))
}

// Whether this position wins with the ticket that the generator draws next.
spec fn wins(position: Int, weights: [Int], rng: Rng) -> Bool {
  0 <= next_ticket(rng, weights.sum()) - weights[..position].sum() < weights[position]
}

fn next_ticket(rng: Rng, ticket_count: Int) -> Int {
  var ahead = copy rng
  ahead.below(ticket_count)
}

pub fn Dossier.draw_kind(self, edit rng: Rng) -> Kind {
  claim wins(Int(result), @kind_weights(), old rng)

  Kind.all[raffle(@kind_weights(), edit rng)]
}

pub fn Dossier.draw_zone(self, edit rng: Rng) -> Zone {
  claim wins(Int(result), @zone_weights(), old rng)

  Zone.all[raffle(@zone_weights(), edit rng)]
}

// The heaviest position that has a miss, if it's above the average. One that hasn't come up yet may
// be heavier, but says nothing about the player.
fn favorite(tallies: [Tally]) -> Size? {
  weights = tallies.map(it => it.weight())
  heaviest = try tallies.find_max_by(it => if it.missed > 0 { it.weight() } else { 0 })
  is_above_average = weights[heaviest] * weights.size > weights.sum()
  if tallies[heaviest].missed > 0 and is_above_average { heaviest } else { none }
}

// A weak spot is something that the player has missed, and that has better odds than the average.
spec fn Dossier.is_weak_kind(self, kind: Kind) -> Bool {
  @tally_of_kind(kind).missed > 0
    and @kind_weights()[Int(kind)] * Kind.all.size > @kind_weights().sum()
}

spec fn Dossier.is_weak_zone(self, zone: Zone) -> Bool {
  @tally_of_zone(zone).missed > 0
    and @zone_weights()[Int(zone)] * Zone.all.size > @zone_weights().sum()
}

pub fn Dossier.weakest_kind(self) -> Kind? {
  claim if result is some(named) { @is_weak_kind(named) }

  // No weak spot is passed over, but for one that's at least as weak.
  claim every kind: Kind {
    if @is_weak_kind(kind) {
      result is some(named) and @kind_weights()[Int(named)] >= @kind_weights()[Int(kind)]
    }
  }

  favorite(@kind_tallies()).map(i => Kind.all[i])
}

pub fn Dossier.weakest_zone(self) -> Zone? {
  claim if result is some(named) { @is_weak_zone(named) }
  claim every zone: Zone {
    if @is_weak_zone(zone) {
      result is some(named) and @zone_weights()[Int(named)] >= @zone_weights()[Int(zone)]
    }
  }

  favorite(@zone_tallies()).map(i => Zone.all[i])
}
