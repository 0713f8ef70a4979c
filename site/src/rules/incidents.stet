// Turns each alteration that the player missed into a diplomatic incident.
import ./article { Alteration }
import ./clauses { Topic }
import ./draft { Passage }
import ./puns
import ./slips
import ./verdict { Verdict }

pub data Incident { topic: Topic, passage: Size, alteration: Alteration, report: Report }

pub data Report { headline: Text, story: Text }

// There's one for each miss, in the order of the text.
pub fn caused_by(verdict: Verdict) -> List<Incident> {
  claim result.size == verdict.score.missed
  claim every i, review in verdict.reviews { is_permutation(reported(result, i), review.missed) }

  claim every incident in result { is_deserved(incident, verdict) }

  var incidents = List<Incident>()
  for index, review in verdict.reviews {
    invariant incidents.size == verdict.reviews[..index].sum(it => it.missed.size)
    invariant every it in incidents { it.passage < index and is_deserved(it, verdict) }
    invariant every i in 0..index {
      is_permutation(reported(incidents, i), verdict.reviews[i].missed)
    }

    passage = verdict.draft.passages[index]
    misses = review.missed.sorted_by(it => it.place)
    spec earlier = incidents
    for nth, alteration in misses {
      invariant incidents.size == earlier.size + nth
      invariant every it in incidents { it.passage <= index and is_deserved(it, verdict) }
      invariant every i in 0..index { reported(incidents, i) == reported(earlier, i) }
      invariant reported(incidents, index) == misses[..nth]

      report = report_on(passage, alteration, is_first: nth == 0)
      incidents.push(Incident { topic: passage.clause.topic, passage: index, alteration, report })
    }
  }

  incidents
}

spec fn reported(incidents: [Incident], passage: Int) -> [Alteration] {
  incidents.filter(it => it.passage == passage).map(it => it.alteration)
}

// Nothing makes the news that the player caught, or that wasn't there.
spec fn is_deserved(incident: Incident, verdict: Verdict) -> Bool {
  passage = verdict.draft.passages.get(incident.passage) else return false
  passage.article.alterations.has(incident.alteration)
    and not verdict.reviews[incident.passage].caught.has(incident.alteration)
    and incident.topic == passage.clause.topic
}

// A clause has just one fallout of its own, which goes to its first miss.
fn report_on(passage: Passage, alteration: Alteration, is_first: Bool = true) -> Report {
  word = passage.article.agreed[alteration.place]
  slip = alteration.slip
  if puns.made_by(slip, word) is some(pun) {
    return Report { headline: pun.headline, story: pun.story }
  }

  if slip is :swapped_digits(_) {
    return miscount(passage, slips.bare(word), slip.misprint(word))
  }

  dispute = dispute_over(slip, word)
  if not is_first { return dispute }
  Report {
    headline: passage.terms.fill(passage.clause.headline),
    story: "{dispute.story} {passage.terms.fill(passage.clause.fallout)}",
  }
}

fn miscount(passage: Passage, meant: Str, typed: Str) -> Report {
  terms = passage.terms
  if meant == "{terms.year}" {
    Report {
      headline: "History moved to {typed}",
      story: "The events of {meant} have been rescheduled. Veterans are asked to attend again.",
    }
  } else if meant == "{terms.form}" {
    Report {
      headline: "Document {typed} signed by mistake",
      story: "Number {meant} is routine. Number {typed} surrenders the navy to the nearest goat.",
    }
  } else if meant == "{terms.fine}" {
    Report {
      headline: "Markets reel at {typed} crowns",
      story: "One bank says {meant}, and the other says {typed}. They have repossessed each other.",
    }
  } else {
    Report {
      headline: "“{typed}, not {meant},” says {terms.official}",
      story: terms.fill(passage.clause.miscount).replace("<wrong>", typed),
    }
  }
}

fn dispute_over(slip: slips.Slip, word: Str) -> Report {
  (headline, story): (Text, Text) = match slip {
    :added_comma => (
      "Comma occupies sentence",
      "Lawyers hold that the comma after “{word}” is a pause in the whole treaty.",
    )
    :dropped_comma => (
      "Comma feared kidnapped",
      "With no comma after “{slips.bare(word)}”, a judge read the article in one breath and fainted.",
    )
    :doubled_word => (
      "Second “{word}” called a provocation",
      "One side has a spare “{word}”, and the other has demanded parity by midnight.",
    )
    :dropped_word => (
      "Search widens for missing “{word}”",
      "Without its “{word}”, the article has been ruled to mean whatever is loudest.",
    )
    else => (
      "Nation demands its “{slip.misprint(word)}”",
      "Nobody knows what “{slip.misprint(word)}” means, so each side has assumed the worst.",
    )
  }

  Report { headline, story }
}
