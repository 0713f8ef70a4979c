// A draft is what lies on the desk for one round: a few articles, each in two copies.
import random { Rng }
import ./article { Alteration, Article }
import ./clauses { Clause }
import ./dossier { Dossier }
import ./drafting { Terms }
import ./puns
import ./slips { Kind, Slip }
import ./typeset { Paper, Zone }

// An article, with the clause and the terms that it was written from.
pub data Passage { clause: Clause, terms: Terms, article: Article }

pub data Draft { paper: Paper, passages: List<Passage> }

// Writes out the clauses, and lets the typists make `count` alterations in them.
pub fn type_up(
  clauses: [Clause],
  paper: Paper,
  count: Size,
  dossier: Dossier,
  edit rng: Rng,
) -> Draft {
  // With more than this, the articles might have no room left, and the loop wouldn't end.
  require count <= 2 * clauses.size

  var draft = Draft { paper, passages: clauses.map(clause => write_out(clause, edit rng)) }
  while draft.alteration_count() < count {
    kind = dossier.draw_kind(edit rng)
    zone = dossier.draw_zone(edit rng)
    draft.plant(kind, zone, edit rng)
  }

  draft
}

fn write_out(clause: Clause, edit rng: Rng) -> Passage {
  terms = drafting.draw_terms(edit rng)
  Passage { clause, terms, article: Article(terms.fill(clause.text)) }
}

pub fn Draft.alteration_count(self) -> Int { @passages.sum(it => it.article.alterations.size) }

// One way to alter a draft. Those with a lower rank are tried first.
data Chance { passage: Size, alteration: Alteration, rank: F64 }

// Makes one alteration of this kind, in the zone if it can and elsewhere if it can't. It makes none
// if there's no room, as when every number has been altered already.
fn Draft.plant(edit self, kind: Kind, zone: Zone, edit rng: Rng) {
  chances = @chances(kind, edit rng)
  for chance in chances {
    if @landing_zone(chance) == zone { return @make(chance) }
  }

  if chances.first_where(it => @landing_zone(it) is not none) is some(chance) { @make(chance) }
}

fn Draft.make(edit self, chance: Chance) {
  _ = @passages[chance.passage].article.alter(chance.alteration)
}

// An alteration can push its own word onto another line, so the zone is measured on a trial copy.
fn Draft.landing_zone(self, chance: Chance) -> Zone? {
  var trial = copy @passages[chance.passage].article
  if not trial.alter(chance.alteration) { return none }
  @paper.zone(trial, chance.alteration.side, chance.alteration.place)
}

fn Draft.chances(self, kind: Kind, edit rng: Rng) -> List<Chance> {
  var chances = List<Chance>()
  for index, passage in @passages {
    for place, word in passage.article.agreed {
      for slip in kind.slips_in(word).filter(it => appeal(it, word) > 0.0) {
        for side in article.Side.all {
          rank = rng.float() / appeal(slip, word)
          chances.push(Chance {
            passage: index,
            alteration: Alteration { place, side, slip },
            rank,
          })
        }
      }
    }
  }

  chances.sorted_by(chance => chance.rank)
}

// How much a typist likes a slip. Only small words go missing or double, as in real typing.
fn appeal(slip: Slip, word: Str) -> F64 {
  match slip {
    :doubled_word | :dropped_word if word.size > 4 => 0.0
    :dropped_word if word is "not" or word is "no" or word is "only" => 8.0
    :dropped_letter(_) if puns.made_by(slip, word) is not none => 60.0
    :dropped_letter(_) if word.size < 4 => 0.0
    // There are far fewer commas to drop than places to add one.
    :dropped_comma => 10.0
    else => 1.0
  }
}
