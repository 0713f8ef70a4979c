// A draft is what lies on the desk for one round: a few articles, each in two copies.
import random { Rng }
import ./article { Alteration, Article }
import ./clauses { Clause }
import ./dossier { Dossier }
import ./drafting { Terms }
import ./puns
import ./slips { Kind, Slip }
import ./typeset { Paper, Zone }

// An article, with the clause and the terms that it was written from.
pub data Passage { clause: Clause, terms: Terms, article: Article }

pub data Draft { paper: Paper, passages: List<Passage> }

// Writes out the clauses, and lets the typists make `count` alterations in them.
pub fn type_up(
  clauses: [Clause],
  paper: Paper,
  count: Size,
  dossier: Dossier,
  edit rng: Rng,
) -> Draft {
  // With more than this, the articles might have no room left.
  require count <= 2 * clauses.size
  claim terminates
  claim result.alteration_count() == count
  claim result.paper == paper and result.passages.map(it => it.clause) == clauses

  var passages = List<Passage>()
  for clause in clauses { passages.push(write_out(clause, edit rng)) }

  var draft = Draft { paper, passages }
  for made in 0..count {
    invariant draft.alteration_count() == made

    draft.add_alteration(dossier, edit rng)
  }

  draft
}

// The typists draw again if there's no room for the kind that they drew. Luck alone would never
// have to end that, so after `most_draws` they settle for a comma, which every clause has room for.
fn Draft.add_alteration(edit self, dossier: Dossier, edit rng: Rng, most_draws: Size = 100) {
  claim @alteration_count() == old @alteration_count() + 1
  claim @has_wording_of(old self)

  for _ in 0..most_draws {
    kind = dossier.draw_kind(edit rng)
    zone = dossier.draw_zone(edit rng)
    if @plant(kind, zone, edit rng) { return }
  }

  if not @plant(:comma, dossier.draw_zone(edit rng), edit rng) {
    panic("the draft has no room for another alteration")
  }
}

spec fn Draft.has_wording_of(self, other: Draft) -> Bool {
  @paper == other.paper and @passages.size == other.passages.size and every i, it in @passages {
    it.clause == other.passages[i].clause and it.article.agreed == other.passages[i].article.agreed
  }
}

pub fn write_out(clause: Clause, edit rng: Rng) -> Passage {
  terms = drafting.draw_terms(edit rng)
  Passage { clause, terms, article: Article(terms.fill(clause.text)) }
}

pub spec fn Draft.alteration_count(self) -> Int { @passages.sum(it => it.article.alterations.size) }

spec fn Draft.count_of_kind(self, kind: Kind) -> Int {
  @passages.sum(passage => passage.article.alterations.count(it => it.slip.kind() == kind))
}

// Whether a perfect reader would find the two copies the same.
pub spec fn Draft.reads_alike(self) -> Bool {
  every it in @passages {
    it.article.text_from(:left, 0) == it.article.text_from(:right, 0)
  }
}

pub proof fn reads_alike_just_if_clean(draft: Draft) {
  claim draft.reads_alike() == (draft.alteration_count() == 0)

  prove every it in draft.passages {
    (it.article.text_from(:left, 0) == it.article.text_from(:right, 0))
      == it.article.alterations.is_empty()
  } by {
    article.copies_agree_just_if_unaltered(it.article, 0)
  }
}

// One way to alter a draft. Those with a lower rank are tried first.
pub data Chance { passage: Size, alteration: Alteration, rank: F64 }

// Makes one alteration of this kind, in the zone if it can and elsewhere if it can't. It returns
// false if there's no room, as when every number has been altered already.
fn Draft.plant(edit self, kind: Kind, zone: Zone, edit rng: Rng) -> Bool {
  claim @alteration_count() == old @alteration_count() + Int(result)
  claim @count_of_kind(kind) == old @count_of_kind(kind) + Int(result)
  claim @has_wording_of(old self)

  chances = @chances(kind, edit rng)
  for chance in chances {
    if @landing_zone(chance) == zone { return @make(chance) }
  }

  elsewhere = chances.first_where(it => @landing_zone(it) is not none) else return false
  @make(elsewhere)
}

fn Draft.make(edit self, chance: Chance) -> Bool {
  @passages[chance.passage].article.alter(chance.alteration)
}

// An alteration can push its own word onto another line, so the zone is measured on a trial copy.
fn Draft.landing_zone(self, chance: Chance) -> Zone? {
  var trial = copy @passages[chance.passage].article
  if not trial.alter(chance.alteration) { return none }
  @paper.zone(trial, chance.alteration.side, chance.alteration.place)
}

pub fn Draft.chances(self, kind: Kind, edit rng: Rng) -> List<Chance> {
  claim every chance in result { chance.alteration.slip.kind() == kind }

  var chances = List<Chance>()
  for index, passage in @passages {
    for place, word in passage.article.agreed {
      for slip in kind.slips_in(word).filter(it => appeal(it, word) > 0.0) {
        for side in article.Side.all {
          rank = rng.float() / appeal(slip, word)
          chances.push(Chance {
            passage: index,
            alteration: Alteration { place, side, slip },
            rank,
          })
        }
      }
    }
  }

  chances.sorted_by(chance => chance.rank)
}

// How much a typist likes a slip. Only small words go missing or double, as in real typing.
fn appeal(slip: Slip, word: Str) -> F64 {
  match slip {
    :doubled_word | :dropped_word if word.size > 4 => 0.0
    :dropped_word if word is "not" or word is "no" or word is "only" => 8.0
    :dropped_letter(_) if puns.made_by(slip, word) is not none => 60.0
    :dropped_letter(_) if word.size < 4 => 0.0
    // There are far fewer commas to drop than places to add one.
    :dropped_comma => 10.0
    else => 1.0
  }
}
