// One game: six drafts, each of which is read, handed in and reviewed.
import json { Json }
import random { Rng }
import ./clauses { Clause }
import ./desk { Desk }
import ./dossier { Dossier, Sighting }
import ./draft { Draft }
import ./drafting
import ./incidents { Incident }
import ./marking { Mark }
import ./typeset { Paper }
import ./verdict { Verdict }

pub table Pace | label: Str  | seconds_per_article: Int {
  leisurely    | "Leisurely" | 75
  brisk        | "Brisk"     | 35
  crisis       | "Crisis"    | 18
}

pub Pace is Json

// How many articles each draft has. It has no more alterations than that.
const lengths: List<Size> = [2, 2, 3, 3, 4, 4]
pub const draft_count = lengths.size
pub const most_alterations = lengths.sum()

pub type Stage = reading(Desk) | reviewing | over

pub type Summit {
  pub readonly title: Text,
  pub readonly pace: Pace,
  pub readonly stage: Stage,
  pub readonly verdicts: List<Verdict>,
  alteration_counts: List<Size>,
  deck: List<Clause>,
  rng: Rng,
}
  claim is_fair_plan(@alteration_counts)
  claim match @stage {
    :reading(desk) => follows_plan(desk.draft, @verdicts.size, @alteration_counts)
    :reviewing => @verdicts.size <= draft_count
    :over => @verdicts.size == draft_count
  }
  claim every round, it in @verdicts { follows_plan(it.draft, round, @alteration_counts) }

pub Summit is Json

// The first draft has something to find, and some later one has nothing.
spec fn is_fair_plan(counts: [Size]) -> Bool {
  counts.size == draft_count
    and counts[0] > 0
    and counts.has(0)
    and every round, count in counts { count <= lengths[round] }
}

spec fn follows_plan(dealt: Draft, round: Int, counts: [Size]) -> Bool {
  0 <= round < counts.size == draft_count
    and dealt.passages.size == lengths[round]
    and dealt.alteration_count() == counts[round]
}

// In every summit that's played out, the first pair of copies differs, and some pair doesn't.
pub proof fn some_pair_reads_alike(summit: Summit) {
  require summit.is_complete()
  claim not summit.verdicts[0].draft.reads_alike()
  claim any it in summit.verdicts { it.draft.reads_alike() }

  draft.reads_alike_just_if_clean(summit.verdicts[0].draft)

  // The pair that reads alike is the one that was planned with no alterations.
  if summit.alteration_counts.find(0) is some(round) {
    draft.reads_alike_just_if_clean(summit.verdicts[round].draft)
  }
}

pub fn Summit.new(seed: Int, pace: Pace, paper: Paper, dossier: Dossier) -> Summit {
  claim terminates
  claim result.stage is :reading(_) and result.verdicts.is_empty() and result.pace == pace

  var rng = random.new(seed)
  title = drafting.draw_title(edit rng)

  // The deck is saved at every tick, so it has no more clauses than will be dealt.
  deck = drafting.shuffled_clauses(edit rng)[..lengths.sum()].list()
  alteration_counts = plan_alterations(edit rng)
  var summit = Summit { title, pace, stage: :reviewing, verdicts: [], alteration_counts, deck, rng }
  summit.advance(paper, dossier)
  summit
}

// One draft is always left clean. Others may be too, so that finding it tells the player little.
fn plan_alterations(edit rng: Rng) -> List<Size> {
  claim is_fair_plan(result)

  var counts = List<Size>()
  for i, length in lengths {
    is_clean = i > 0 and rng.chance(0.1)
    counts.push(if is_clean { 0 } else { rng.between(1, length) })
  }

  counts[rng.between(1, draft_count - 1)] = 0
  counts
}

// Goes on from a review to the next draft, or to the end.
pub fn Summit.advance(edit self, paper: Paper, dossier: Dossier) {
  claim terminates
  claim @verdicts == old @verdicts and @pace == old @pace
  claim if old @stage is not :reviewing {
    identical(self, old self)
  } else if @verdicts.size == draft_count {
    @stage is :over
  } else {
    @stage is :reading(desk)
      and desk.marks.all(marks => marks.is_empty())
      and desk.left_ms == desk.draft.passages.size * @pace.seconds_per_article * 1000
  }

  if @stage is not :reviewing { return }
  round = @verdicts.size
  if round == draft_count {
    @stage = :over
    return
  }

  dealt = lengths[..round].sum()
  clauses = @deck[dealt..dealt + lengths[round]]
  next = draft.type_up(clauses, paper, @alteration_counts[round], dossier, edit @rng)
  @stage = :reading(Desk(next, clauses.size * @pace.seconds_per_article * 1000))
}

pub fn Summit.toggle(edit self, passage: Size, mark: Mark) {
  if edit @stage is :reading(desk) { desk.toggle(passage, mark) }
}

// Whether this is the earlier summit with `ms` less on its clock, and nothing else changed.
pub spec fn Summit.is_later_than(self, earlier: Summit, ms: Int) -> Bool {
  @title == earlier.title
    and @pace == earlier.pace
    and @verdicts == earlier.verdicts
    and @alteration_counts == earlier.alteration_counts
    and @deck == earlier.deck
    and identical(@rng, earlier.rng)
    and if earlier.stage is :reading(before) {
      @stage is :reading(desk)
        and desk.draft == before.draft
        and desk.marks == before.marks
        and desk.allowed_ms == before.allowed_ms
        and desk.left_ms == max(before.left_ms - ms, 0)
    } else {
      @stage == earlier.stage
    }
}

pub fn Summit.spend(edit self, ms: Int) {
  if edit @stage is :reading(desk) { desk.spend(ms) }
}

// Judges the draft on the desk, and returns what the typists learn from it.
pub fn Summit.hand_in(edit self) -> List<Sighting> {
  // A draft can't be handed in twice.
  claim @stage is not :reading(_)
  claim if old @stage is not :reading(_) { result.is_empty() and identical(self, old self) }

  // It's judged as it lay on the desk, and the typists learn from that verdict alone.
  claim if old @stage is :reading(desk) {
    @verdicts == old @verdicts + [verdict.judge(desk)] and result == verdict.judge(desk).sightings()
  }

  :reading(desk) = @stage else return []
  judged = verdict.judge(desk)
  sightings = judged.sightings()
  @verdicts.push(judged)
  @stage = :reviewing
  sightings
}

// The draft that's being read or reviewed, counting from one.
pub fn Summit.draft_number(self) -> Int {
  if @stage is :reading(_) { @verdicts.size + 1 } else { @verdicts.size }
}

pub fn Summit.latest_draft(self) -> read Draft? {
  if @stage is :reading(desk) { desk.draft } else { @verdicts.last()?.draft }
}

pub fn Summit.points(self) -> Int { @verdicts.sum(it => it.score.points()) }

pub fn Summit.caught(self) -> Int { @verdicts.sum(it => it.score.caught) }

pub fn Summit.missed(self) -> Int { @verdicts.sum(it => it.score.missed) }

pub fn Summit.false_alarms(self) -> Int { @verdicts.sum(it => it.score.false_alarms) }

pub fn Summit.is_complete(self) -> Bool { @verdicts.size == draft_count }

pub fn Summit.incidents(self) -> List<Incident> {
  claim result.size == @verdicts.sum(it => it.score.missed)

  @verdicts.flat_map(incidents.caused_by)
}
