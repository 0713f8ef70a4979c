// What came of a draft once it was handed in, and the points that it earned.
import json { Json }
import ./article { Alteration }
import ./desk { Desk }
import ./dossier { Sighting }
import ./draft { Draft, Passage }
import ./marking { Mark, Review }

pub const points_for_catch = 100
pub const points_for_signature = 150
pub const most_points_for_speed = 100
pub const cost_of_miss = 50
pub const cost_of_false_alarm = 40

pub type Ending = signed | sent_back | timed_out

// There's a list of marks and a review for each passage.
pub type Verdict {
  pub readonly draft: Draft,
  pub readonly marks: List<List<Mark>>,
  pub readonly reviews: List<Review>,
  pub readonly score: Score,
}
  claim @marks.size == @draft.passages.size and @reviews.size == @draft.passages.size
  claim every i, review in @reviews {
    review == marking.review(@draft.passages[i].article, @marks[i])
  }
  claim @score.caught == @reviews.sum(it => it.caught.size)
  claim @score.missed == @reviews.sum(it => it.missed.size)
  claim @score.false_alarms == @reviews.sum(it => it.false_alarms.size)
  // The score counts every alteration once.
  claim @score.caught + @score.missed == @draft.alteration_count()

pub Verdict is Json

pub data Score {
  ending: Ending,
  caught: Size,
  missed: Size,
  false_alarms: Size,
  percent_left: Percent,
}

pub type Percent = Int where 0 <= it <= 100

pub fn judge(desk: Desk) -> Verdict {
  claim result.draft == desk.draft and result.marks == desk.marks
  claim result.score.percent_left == 100 * desk.left_ms / desk.allowed_ms
  claim (result.score.ending == :timed_out) == (desk.left_ms == 0)
  claim (result.score.ending == :signed)
    == (desk.left_ms > 0 and desk.marks.all(marks => marks.is_empty()))

  reviews = List.filled_by(
    desk.marks.size,
    i => marking.review(desk.draft.passages[i].article, desk.marks[i]),
  )
  score = Score {
    ending: ending_of(desk),
    caught: reviews.sum(it => it.caught.size),
    missed: reviews.sum(it => it.missed.size),
    false_alarms: reviews.sum(it => it.false_alarms.size),
    percent_left: 100 * desk.left_ms / desk.allowed_ms,
  }

  Verdict { draft: desk.draft, marks: desk.marks, reviews, score }
}

fn ending_of(desk: Desk) -> Ending {
  if desk.is_out_of_time() { return :timed_out }
  if desk.mark_count() == 0 { :signed } else { :sent_back }
}

// Moving any marks to the same place in the other copy changes no figure in the score.
pub proof fn either_copy_scores_the_same(desk: Desk, moved: Desk) {
  require moved.draft == desk.draft
  require moved.left_ms == desk.left_ms and moved.allowed_ms == desk.allowed_ms
  require every i, marks in desk.marks {
    marks.map(it => it.place) == moved.marks[i].map(it => it.place)
  }

  claim if judge(desk) returns a {
    if judge(moved) returns b { a.score == b.score }
  }

  prove if judge(desk) returns a {
    if judge(moved) returns b { a.reviews == b.reviews }
  }
}

// The bonus for signing is paid just if the player signed copies that really do read alike.
pub proof fn signing_pays_just_if_right(verdict: Verdict) {
  claim (verdict.score.signature_points() > 0)
    == (verdict.score.ending == :signed and verdict.draft.reads_alike())

  draft.reads_alike_just_if_clean(verdict.draft)
}

pub fn Score.were_copies_alike(self) -> Bool { @caught == 0 and @missed == 0 }

pub fn Score.is_flawless(self) -> Bool {
  @missed == 0 and @false_alarms == 0 and @ending != :timed_out
}

pub fn Score.signature_points(self) -> Int {
  if @ending == :signed and @were_copies_alike() { points_for_signature } else { 0 }
}

pub fn Score.speed_points(self) -> Int {
  if @is_flawless() { most_points_for_speed * @percent_left / 100 } else { 0 }
}

pub fn Score.points(self) -> Int {
  // These are README.md's figures, written out so that they check the constants too.
  spec is_rightly_signed = @ending == :signed and @caught + @missed == 0
  spec has_no_mistakes = @missed + @false_alarms == 0 and @ending != :timed_out
  claim result
    == 100 * @caught
      - 50 * @missed
      - 40 * @false_alarms
      + (if is_rightly_signed { 150 } else { 0 })
      + (if has_no_mistakes { @percent_left } else { 0 })

  // Nothing is earned but by catching an alteration, or by being right that there are none.
  claim if result > 0 {
    @caught > 0 or (@were_copies_alike() and @ending != :timed_out)
  }

  // However fast the player is, a draft with a mistake earns less than a slow one with none.
  claim if @missed > 0 or @false_alarms > 0 {
    result < (@caught + @missed) * points_for_catch + @signature_points()
  }

  earned = @caught * points_for_catch + @signature_points() + @speed_points()
  earned - @missed * cost_of_miss - @false_alarms * cost_of_false_alarm
}

// What the typists learn: each alteration's kind, and its zone in the copy that had it.
pub fn Verdict.sightings(self) -> List<Sighting> {
  claim result.size == @score.caught + @score.missed
  claim result.count(it => it.was_missed) == @score.missed

  // They're in the order of the draft's alterations.
  claim every i, passage in @draft.passages {
    every j, alteration in passage.article.alterations {
      @is_sighting_of(result[@alterations_before(i) + j], i, alteration)
    }
  }

  var sightings = List<Sighting>()
  for i, review in @reviews {
    invariant sightings.size == @alterations_before(i)
    invariant sightings.count(it => it.was_missed) == @reviews[..i].sum(it => it.missed.size)
    invariant every k in 0..i {
      every j, alteration in @draft.passages[k].article.alterations {
        @alterations_before(k) + j < sightings.size
          and @is_sighting_of(sightings[@alterations_before(k) + j], k, alteration)
      }
    }

    article = @draft.passages[i].article
    sightings.extend(article.alterations.map(alteration => Sighting {
      kind: alteration.slip.kind(),
      zone: @draft.paper.zone(article, alteration.side, alteration.place),
      was_missed: review.missed.has(alteration),
    }))
  }

  sightings
}

spec fn Verdict.alterations_before(self, passage: Int) -> Int {
  @draft.passages[..passage].sum(it => it.article.alterations.size)
}

spec fn Verdict.is_sighting_of(self, seen: Sighting, passage: Int, alteration: Alteration) -> Bool {
  seen.kind == alteration.slip.kind()
    and seen.zone
      == @draft.paper.zone(@draft.passages[passage].article, alteration.side, alteration.place)
    and seen.was_missed != @marks[passage].any(mark => marking.is_on_or_beside(mark, alteration))
}
