fn missed(kind: Kind, zone: Zone) -> Sighting { Sighting { kind, zone, was_missed: true } }

fn caught(kind: Kind, zone: Zone) -> Sighting { Sighting { kind, zone, was_missed: false } }

test "an empty dossier favors nothing" {
  dossier = Dossier {}
  expect dossier.kind_weights() == [350, 350, 350, 350, 350]
  expect dossier.zone_weights() == [350, 350, 350]
  expect dossier.weakest_kind() is none and dossier.weakest_zone() is none
}

test "a miss raises the weights of its kind and its zone, and a catch lowers them" {
  dossier = Dossier { sightings: [missed(:dropped_letter, :end), caught(:comma, :start)] }
  expect dossier.kind_weights() == [225, 350, 350, 725, 350]
  expect dossier.zone_weights() == [225, 350, 725]
  expect dossier.weakest_kind() == :dropped_letter and dossier.weakest_zone() == :end
}

test "a player who has missed nothing has no weak spot" {
  dossier = Dossier { sightings: [caught(:comma, :start)] }
  expect dossier.weakest_kind() is none and dossier.weakest_zone() is none
}

test "a player who misses every kind and zone alike has no weak spot" {
  sightings = Kind.all.flat_map(kind => Zone.all.map(zone => missed(kind, zone)))
  expect Dossier { sightings }.weakest_kind() is none
    and Dossier { sightings }.weakest_zone() is none
}

test "old misses are forgotten" {
  var dossier = Dossier {}
  dossier.record([missed(:comma, :end)])
  dossier.record(List.filled(59, caught(:comma, :end)))
  expect dossier.tally(_ => true) == Tally { caught: 59, missed: 1 }
  dossier.record([caught(:comma, :end)])
  expect dossier.tally(_ => true) == Tally { caught: 60, missed: 0 }
}

test "tickets are shared out by weight" {
  expect List.filled_by(6, ticket => ticket_holder([1, 3, 0, 2], ticket)) == [0, 1, 1, 1, 3, 3]
}
