// What the typists know of the player's blind spots, and the odds that they take from it.
import json { Json }
import random { Rng }
import ./slips { Kind }
import ./typeset { Zone }

// Older sightings are forgotten, so that the odds follow a player who improves.
pub const memory = 60

pub data Sighting { kind: Kind, zone: Zone, was_missed: Bool }
pub Sighting is Json

pub data Dossier { sightings: List<Sighting> = [] }
pub Dossier is Json

pub fn Dossier.record(edit self, sightings: [Sighting]) {
  claim @sightings.size == min(old @sightings.size + sightings.size, memory)
  claim (old @sightings + sightings).ends_with(@sightings)

  @sightings.extend(sightings)
  @sightings.remove_range(0, max(0, @sightings.size - memory))
}

pub data Tally { caught: Size, missed: Size }

pub fn Tally.seen(self) -> Int { @caught + @missed }

pub fn Dossier.tally(self, counts: fn(Sighting) -> Bool) -> Tally {
  Tally {
    caught: @sightings.count(it => counts(it) and not it.was_missed),
    missed: @sightings.count(it => counts(it) and it.was_missed),
  }
}

// Every kind and zone has this much weight at least, so that none is ever ruled out.
const least_weight = 100

// The rest is the share that the player misses, in thousandths. That starts from one imaginary
// sighting that was a quarter missed, so a single real one doesn't settle it.
fn Tally.weight(self) -> Int {
  claim result >= least_weight

  least_weight + thousandths(4 * @missed + 1, 4 * @caught + 3)
}

fn thousandths(part: Int, rest: Int) -> Int { 1000 * part / (part + rest) }

// These are in the order of `Kind.all` and of `Zone.all`.
pub fn Dossier.kind_weights(self) -> List<Int> {
  Kind.all.map(kind => @tally(it => it.kind == kind).weight())
}

pub fn Dossier.zone_weights(self) -> List<Int> {
  Zone.all.map(zone => @tally(it => it.zone == zone).weight())
}

pub proof fn what_is_overlooked_weighs_more(overlooked: Tally, noticed: Tally) {
  require overlooked.missed >= noticed.missed and overlooked.caught <= noticed.caught
  claim overlooked.weight() >= noticed.weight()

  share_grows(
    4 * noticed.missed + 1,
    4 * noticed.caught + 3,
    4 * overlooked.missed + 1,
    4 * overlooked.caught + 3,
  )
}

// A share doesn't shrink if its part grows or the rest shrinks, even when it's rounded down.
proof fn share_grows(part: Int, rest: Int, more: Int, less: Int) {
  require 0 < part <= more and 0 < less <= rest
  claim 1000 * more / (more + less) >= 1000 * part / (part + rest)

  spec share = 1000 * part / (part + rest)
  prove 0 <= share <= 1000 and share * rest <= (1000 - share) * part
}

// Each position holds as many of the raffle's tickets as its weight.
fn ticket_holder(weights: [Int], ticket: Int) -> Size {
  require 0 <= ticket < weights.sum()
  claim result < weights.size
  claim weights[..result].sum() <= ticket < weights[..result].sum() + weights[result]

  var rest = ticket
  for i, weight in weights {
    if rest < weight { return i }
    rest -= weight
  }

  panic("the ticket is less than the sum of the weights")
}

fn raffle(weights: [Int], edit rng: Rng) -> Size {
  ticket_holder(weights, rng.below(weights.sum()))
}

pub fn Dossier.draw_kind(self, edit rng: Rng) -> Kind {
  Kind.all[raffle(@kind_weights(), edit rng)]
}

pub fn Dossier.draw_zone(self, edit rng: Rng) -> Zone {
  Zone.all[raffle(@zone_weights(), edit rng)]
}

// The heaviest position, if misses have lifted it above both the average and a fresh start.
fn favorite(weights: [Int]) -> Size? {
  heaviest = try weights.find_max_by(weight => weight)
  weight = weights[heaviest]
  fresh = Tally { caught: 0, missed: 0 }.weight()
  if weight > fresh and weight * weights.size > weights.sum() { heaviest } else { none }
}

pub fn Dossier.weakest_kind(self) -> Kind? { favorite(@kind_weights()).map(i => Kind.all[i]) }

pub fn Dossier.weakest_zone(self) -> Zone? { favorite(@zone_weights()).map(i => Zone.all[i]) }
