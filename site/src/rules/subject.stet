// What a lesson at night school is about.
import json { Json }
import ./dossier { Dossier }
import ./slips { Kind }
import ./typeset { Zone }

// A choice that's none has been left open.
pub data Subject { kind: Kind? = none, zone: Zone? = none }
pub Subject is Json

pub fn suggested_by(dossier: Dossier) -> Subject {
  Subject { kind: dossier.weakest_kind(), zone: dossier.weakest_zone() }
}

pub fn Subject.covers(self, kind: Kind, zone: Zone) -> Bool {
  (@kind is none or @kind == kind) and (@zone is none or @zone == zone)
}

pub fn Subject.title(self) -> Text {
  place = if @zone is some(zone) { "{zone.phrase} of a line" } else { "anywhere" }
  "{@kind?.label else "Any kind"} {place}"
}

expect Subject {}.title() == "Any kind anywhere"
expect Subject { kind: :doubled_word, zone: :end }.title() == "Doubled words at the end of a line"
