// Hand-made drafts and subjects, for the tests of several modules.
import ./article { Alteration, Article }
import ./clauses
import ./draft { Passage }
import ./drafting { Terms }
import ./slips { Kind }
import ./subject { Subject }
import ./typeset { Zone }

const terms = Terms {
  official: "Admiral",
  place: "Port Mutton",
  day: "Monday",
  fish: "sprats",
  mood: "punctual",
  number: 25,
  form: 132,
  fine: 640,
  year: 1742,
}

// On wide paper, the left copy reads:
//     No more than 25 goats, however punctual,       (places 0 to 6)
//     shall graze on the coast at Port Mutton,       (7 to 14)
//     as was agreed in 1742 and regretted ever       (15 to 22)
//     since.
pub fn grazing(alterations: [Alteration]) -> Passage {
  clause = clauses.stock[0]
  var article = Article(terms.fill(clause.text))
  for alteration in alterations { expect article.alter(alteration) }
  Passage { clause, terms, article }
}

pub const every_subject =
  open_or(Kind.all).flat_map(kind => { open_or(Zone.all).map(zone => Subject { kind, zone }) })

fn open_or<T: Copy>(choices: [T]) -> List<T?> { choices.map(it => some(it)) + [none] }
