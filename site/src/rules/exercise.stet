// One exercise at night school: an article in two copies, and the run of words that the tutor would
// point to.
import json { Json }
import random { Rng }
import ./article { Alteration, Article }
import ./clauses { Clause }
import ./desk { Desk }
import ./draft { Draft, Passage }
import ./marking { Mark }
import ./slips { Kind }
import ./typeset { Paper, Zone }
import ./verdict { Verdict }

const run_length = 8

// The alteration that an exercise is set around.
pub data Aim { kind: Kind, zone: Zone, must_straddle: Bool = false }

// What an exercise or a lesson earned, in halves, so that a grade of 6½ is 13.
pub type Halves = Int where 0 <= it <= 20

pub type Exercise {
  // An exercise is marked, judged and saved as a draft of one passage, on a desk whose clock never
  // runs. No other file needs to know that.
  desk: Desk,
  // The place of the first word in the tutor's run.
  pub readonly run_start: Size,
  pub readonly was_tutor_asked: Bool = false,
}
  claim @desk.draft.passages.size == 1 and @desk.left_ms > 0
  claim @desk.draft.passages[0].article.alterations.size <= 1
  claim @run_start + 8 <= @desk.draft.passages[0].article.agreed.size
  // The run has a word on each side of the alteration, so its ends read alike in both copies.
  claim every it in @desk.draft.passages[0].article.alterations {
    @run_start < it.place < @run_start + 7
  }

pub Exercise is Json

// A desk has to have some time on its clock, but an exercise never spends any.
const unspent_ms = 1

// A clean pair is set just as an altered one is, and then goes without its alteration. So neither
// its clause nor its run can give it away.
pub fn Exercise.new(
  aim: Aim,
  is_clean: Bool,
  unused: [Clause],
  paper: Paper,
  edit rng: Rng,
) -> Exercise {
  claim terminates
  claim result.follows(aim, is_clean) and unused.has(result.passage().clause)
  claim result.paper() == paper and result.is_untouched()

  room = find_room(aim, unused, paper, edit rng)
  run_start = draw_run(room.place, room.clean.article.agreed.size, edit rng)
  passage = if is_clean { room.clean } else { room.altered }
  Exercise { desk: Desk(Draft { paper, passages: [passage] }, unspent_ms), run_start }
}

// The same luck gives the same words and the same run, whether or not the pair is to be clean.
pub proof fn the_hint_tells_nothing(aim: Aim, unused: [Clause], paper: Paper, rng: Rng) {
  claim if set_with(aim, true, unused, paper, rng) returns clean {
    if set_with(aim, false, unused, paper, rng) returns altered {
      clean.run_start == altered.run_start
        and clean.passage().article.agreed == altered.passage().article.agreed
    }
  }
}

fn set_with(aim: Aim, is_clean: Bool, unused: [Clause], paper: Paper, rng: Rng) -> Exercise {
  var luck = copy rng
  Exercise(aim, is_clean, unused, paper, edit luck)
}

// A passage before and after an alteration at this place.
data Room { clean: Passage, altered: Passage, place: Size }

// Whether a clause has room can depend on its terms, so each is written out up to this many times.
const most_rounds = 100

// Takes the first clause that has room for just what's aimed at. It never settles for less.
fn find_room(aim: Aim, unused: [Clause], paper: Paper, edit rng: Rng) -> Room {
  claim result.altered.article.agreed == result.clean.article.agreed

  for _ in 0..most_rounds {
    for clause in unused {
      if room_in(draft.write_out(clause, edit rng), aim, paper, edit rng) is some(room) {
        return room
      }
    }
  }

  panic("no clause has room for the exercise")
}

fn room_in(clean: Passage, aim: Aim, paper: Paper, edit rng: Rng) -> Room? {
  for chance in (Draft { paper, passages: [clean] }).chances(aim.kind, edit rng) {
    var altered = copy clean
    if altered.article.alter(chance.alteration)
        and aim.is_met_by(chance.alteration, altered.article, paper) {
      return Room { clean, altered, place: chance.alteration.place }
    }
  }

  none
}

fn Aim.is_met_by(self, alteration: Alteration, article: Article, paper: Paper) -> Bool {
  alteration.slip.kind() == @kind
    and paper.zone(article, alteration.side, alteration.place) == @zone
    and (not @must_straddle or straddles(alteration, article, paper))
}

// Whether a doubled word ends one line and begins the next.
pub fn straddles(alteration: Alteration, article: Article, paper: Paper) -> Bool {
  paper.lines(article, alteration.side).any(line => {
    line.first() is some(it)
      and it.begins_word()
      and it.word.is_repeat
      and it.word.place == alteration.place
  })
}

fn draw_run(place: Size, word_count: Size, edit rng: Rng) -> Size {
  require word_count >= run_length

  rng.between(max(place + 2 - run_length, 0), min(place - 1, word_count - run_length))
}

pub fn Exercise.follows(self, aim: Aim, is_clean: Bool) -> Bool {
  article = @passage().article
  alteration = article.alterations.first() else return is_clean
  not is_clean and aim.is_met_by(alteration, article, @paper())
}

pub fn Exercise.has_straddler(self) -> Bool {
  article = @passage().article
  article.alterations.first() is some(it) and straddles(it, article, @paper())
}

pub spec fn Exercise.is_untouched(self) -> Bool {
  @desk.marks[0].is_empty() and not @was_tutor_asked
}

// Whether the two have the same words on the same paper.
pub spec fn Exercise.has_copies_of(self, other: Exercise) -> Bool {
  @desk.draft == other.desk.draft
}

// Whether the two differ in nothing but the tutor's run, and whether he was asked.
pub spec fn Exercise.has_copies_and_marks_of(self, other: Exercise) -> Bool { @desk == other.desk }

pub fn Exercise.paper(self) -> Paper { @desk.draft.paper }

pub fn Exercise.passage(self) -> read Passage { @desk.draft.passages[0] }

pub fn Exercise.marks(self) -> [Mark] { @desk.marks[0] }

pub fn Exercise.toggle(edit self, mark: Mark) { @desk.toggle(0, mark) }

pub fn Exercise.ask_tutor(edit self) {
  claim @was_tutor_asked and @desk == old @desk and @run_start == old @run_start

  @was_tutor_asked = true
}

// The places of the first and last words that the tutor leaves lit.
pub data Run { first: Size, last: Size }

pub fn Run.has(self, place: Int) -> Bool { @first <= place <= @last }

pub fn Exercise.hint(self) -> Run? {
  claim (result is not none) == @was_tutor_asked
  claim if result is some(run) {
    run.first == @run_start
      and run.last - run.first + 1 == 8
      and run.last < @passage().article.agreed.size
  }

  // No word that would catch the alteration is dimmed.
  claim if result is some(run) {
    every alteration in @passage().article.alterations {
      every mark: Mark {
        if marking.is_on_or_beside(mark, alteration) { run.has(mark.place) }
      }
    }
  }

  if not @was_tutor_asked { return none }
  Run { first: @run_start, last: @run_start + run_length - 1 }
}

pub fn Exercise.verdict(self) -> Verdict { verdict.judge(@desk) }

pub fn Exercise.earned(self) -> Halves {
  spec judged = marking.review(@passage().article, @desk.marks[0])
  claim result
    == if judged.missed.is_empty() and judged.false_alarms.is_empty() {
      if @was_tutor_asked { 1 } else { 2 }
    } else {
      0
    }

  if not @verdict().score.is_flawless() { return 0 }
  if @was_tutor_asked { 1 } else { 2 }
}
