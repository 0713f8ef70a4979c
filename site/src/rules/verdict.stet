// What came of a draft once it was handed in, and the points that it earned.
import ./desk { Desk }
import ./dossier { Sighting }
import ./draft { Draft }
import ./marking { Mark, Review }

pub const points_for_catch = 100
pub const points_for_signature = 150
pub const most_points_for_speed = 100
pub const cost_of_miss = 50
pub const cost_of_false_alarm = 40

pub type Ending = signed | sent_back | timed_out

// There's a list of marks and a review for each passage.
pub data Verdict { draft: Draft, marks: List<List<Mark>>, reviews: List<Review>, score: Score }

pub data Score {
  ending: Ending,
  caught: Size,
  missed: Size,
  false_alarms: Size,
  percent_left: Percent,
}

pub type Percent = Int where 0 <= it <= 100

pub fn judge(desk: Desk) -> Verdict {
  reviews = List.filled_by(
    desk.marks.size,
    i => marking.review(desk.draft.passages[i].article, desk.marks[i]),
  )
  score = Score {
    ending: ending_of(desk),
    caught: reviews.sum(it => it.caught.size),
    missed: reviews.sum(it => it.missed.size),
    false_alarms: reviews.sum(it => it.false_alarms.size),
    percent_left: 100 * desk.left_ms / desk.allowed_ms,
  }

  Verdict { draft: desk.draft, marks: desk.marks, reviews, score }
}

fn ending_of(desk: Desk) -> Ending {
  if desk.is_out_of_time() { return :timed_out }
  if desk.mark_count() == 0 { :signed } else { :sent_back }
}

pub fn Score.were_copies_alike(self) -> Bool { @caught == 0 and @missed == 0 }

pub fn Score.is_flawless(self) -> Bool {
  @missed == 0 and @false_alarms == 0 and @ending != :timed_out
}

pub fn Score.signature_points(self) -> Int {
  if @ending == :signed and @were_copies_alike() { points_for_signature } else { 0 }
}

pub fn Score.speed_points(self) -> Int {
  if @is_flawless() { most_points_for_speed * @percent_left / 100 } else { 0 }
}

pub fn Score.points(self) -> Int {
  // Nothing is earned but by catching an alteration, or by being right that there are none.
  claim if result > 0 {
    @caught > 0 or (@were_copies_alike() and @ending != :timed_out)
  }

  // However fast the player is, a draft with a mistake earns less than a slow one with none.
  claim if @missed > 0 or @false_alarms > 0 {
    result < (@caught + @missed) * points_for_catch + @signature_points()
  }

  earned = @caught * points_for_catch + @signature_points() + @speed_points()
  earned - @missed * cost_of_miss - @false_alarms * cost_of_false_alarm
}

// What the typists learn: each alteration's kind, and its zone in the copy that had it.
pub fn Verdict.sightings(self) -> List<Sighting> {
  var sightings = List<Sighting>()
  for i, review in @reviews {
    article = @draft.passages[i].article
    for alteration in article.alterations {
      sightings.push(Sighting {
        kind: alteration.slip.kind(),
        zone: @draft.paper.zone(article, alteration.side, alteration.place),
        was_missed: review.missed.has(alteration),
      })
    }
  }

  sightings
}
