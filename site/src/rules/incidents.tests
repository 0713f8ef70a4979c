import random
import ./desk { Desk }
import ./draft { Draft }
import ./marking { Mark }
import ./samples { grazing }
import ./slips { Kind, Slip }

fn report(place: Size, slip: Slip) -> Report {
  alteration = Alteration { place, side: :left, slip }
  report_on(grazing([alteration]), alteration)
}

test "a swapped number's incident depends on what it counted" {
  expect report(3, :swapped_digits(0)) == Report {
    headline: "“52, not 25,” says Admiral",
    story: "Exactly 52 goats have been sent to Port Mutton, and they consider the matter closed.",
  }

  expect report(19, :swapped_digits(0)).headline == "History moved to 7142"
  expect miscount(grazing([]), "132", "312").headline == "Document 312 signed by mistake"
  expect miscount(grazing([]), "640", "460").headline == "Markets reel at 460 crowns"
}

test "a dropped letter that makes a pun has its own incident" {
  expect report(8, :dropped_letter(1)).headline == "Goats ordered to gaze"
  expect report(8, :dropped_letter(2)).headline == "Goats annex Port Mutton"
  expect report(8, :dropped_letter(2)).story.contains("“grze”")
}

test "the clause about whales can be mistyped to be about Wales" {
  clause = clauses.stock.first_where(it => it.text.contains("Whales")) else panic("it's in stock")
  var whales = article.Article(clause.text)
  place = whales.agreed.find("Whales") else panic("it's a whole word")
  expect whales.alter(Alteration { place, side: :left, slip: :dropped_letter(1) })
}

test "each miss has its own incident, and a catch has none" {
  passage = grazing([
    Alteration { place: 14, side: :right, slip: :dropped_comma },
    Alteration { place: 3, side: :left, slip: :swapped_digits(0) },
    Alteration { place: 10, side: :left, slip: :doubled_word },
  ])
  var desk = Desk(Draft { paper: :wide, passages: [grazing([]), passage] }, 1000)
  desk.toggle(1, Mark { side: :right, place: 3 })
  expect caused_by(verdict.judge(desk)).map(it => (it.passage, it.report.headline))
    == [(1, "Goats annex Port Mutton"), (1, "Comma feared kidnapped")]
}

// The reports on every slip that fits a word of the passage and `counts`, as its first miss and as
// a later one.
fn every_report(passage: Passage, counts: fn(Alteration) -> Bool) -> List<Report> {
  var reports = List<Report>()
  for place, word in passage.article.agreed {
    for slip in Kind.all.flat_map(kind => kind.slips_in(word)) {
      alteration = Alteration { place, side: :left, slip }
      if not counts(alteration) { continue }
      for is_first in [true, false] {
        reports.push(report_on(passage, alteration, is_first: is_first))
      }
    }
  }

  reports
}

fn would_take(passage: Passage, alteration: Alteration) -> Bool {
  var trial = copy passage.article
  trial.alter(alteration)
}

test "every incident that's written can come of some alteration" {
  set_time_limit(2m)

  terms = grazing([]).terms
  var headlines = List<Text>()
  for clause in clauses.stock {
    passage = Passage { clause, terms, article: article.Article(terms.fill(clause.text)) }
    reports = every_report(passage, it => would_take(passage, it))
    expect reports.any(it => it.story.ends_with(terms.fill(clause.fallout)))
    expect reports.any(it => it.story == terms.fill(clause.miscount).replace("<wrong>", "52"))
    headlines.extend(reports.map(it => it.headline))
  }

  miscounts: List<Text> = ["History moved", "Document", "Markets reel"]
  disputes: List<Text> = ["Comma occupies", "Comma feared", "Second", "Search", "Nation demands"]
  written = puns.all.map(it => it.headline) + miscounts + disputes
  expect written.filter(opening => not headlines.any(it => it.starts_with(opening))) == []
}

test "every slip that a clause could have makes a whole story, with no blank left in it" {
  set_time_limit(2m)

  var rng = random.new(1)
  for clause in clauses.stock {
    for told in every_report(draft.write_out(clause, edit rng), _ => true) {
      expect [told.headline, told.story].all(text => not text.is_blank() and not text.has('<'))
    }
  }
}
