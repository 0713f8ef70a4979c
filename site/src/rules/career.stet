// What a whole summit does for the player's career.
import json { Json }
import ./summit { Pace }

pub table Posting | title: Str                  | citation: Str {
  ambassador      | "Ambassador Extraordinary"  | "Not a comma got past you. A goat has been named in your honor."
  secretary       | "First Secretary"           | "The peace holds, with only light honking."
  attache         | "Attaché for Commas"        | "Both nations are speaking, though mostly through lawyers."
  inspector       | "Assistant Ferry Inspector" | "The Ministry feels that you'd be happier outdoors."
  consul          | "Consul to a Small Rock"    | "It's underwater twice a day, and has no documents."
}

// A false alarm cancels a catch, so that marking everything earns no promotion.
pub fn posting_for(caught: Int, missed: Int, false_alarms: Int) -> Posting {
  if missed == 0 and false_alarms == 0 { return :ambassador }
  match 100 * (caught - false_alarms) / max(caught + missed, 1) {
    75..=100 => :secretary
    50..=74 => :attache
    25..=49 => :inspector
    else => :consul
  }
}

// The most points that a summit has earned, by the name of its pace.
pub data Bests { points: Map<Text, Int> = Map() }
pub Bests is Json

pub fn Bests.at(self, pace: Pace) -> Int? { @points.get(pace.name) }

pub fn Bests.record(edit self, pace: Pace, points: Int) {
  claim @at(pace) == max(points, old @at(pace) else points)
  claim every other: Pace { other == pace or @at(other) == old @at(other) }

  @points[pace.name] = max(points, @at(pace) else points)
}
