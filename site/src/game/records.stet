// What's kept from one summit or lesson to the next.
import storage
import ../rules/career { Bests }
import ../rules/dossier { Dossier, Sighting }
import ../rules/lesson { Lesson }
import ../rules/report_card { ReportCard }
import ../rules/summit { Pace }
import ./questions { Question }
import ./session

live saved_dossier = storage.slot("dossier", Dossier {})
live saved_bests = storage.slot("bests", Bests {})
live saved_pace = storage.slot("pace", Pace.brisk)
live saved_card = storage.slot("report_card", ReportCard {})

pub live dossier = @saved_dossier.value
pub live bests = @saved_bests.value
pub live pace = @saved_pace.value
pub live card = @saved_card.value

// What handing in a draft or an exercise can put on record.
pub type Outcome =
  | judged_draft(List<Sighting>)
  | finished_summit(pace: Pace, points: Int)
  | finished_lesson(Lesson)

pub fn add(outcome: Outcome) {
  // The unjudged draft or exercise goes first, so that it's never saved beside its own outcome.
  // That also gives the records first claim on any room that's left.
  session.withdraw_save()
  match outcome {
    :judged_draft(sightings) => @saved_dossier.change(it => it.record(sightings))
    :finished_summit(at_pace, points) => @saved_bests.change(it => it.record(at_pace, points))
    :finished_lesson(lesson) => @saved_card.change(it => it.record(lesson))
  }
}

pub fn retry_failed_saves() {
  if @saved_dossier.has_failed {
    @saved_dossier.change(_ => {})
  }

  if @saved_bests.has_failed {
    @saved_bests.change(_ => {})
  }

  if @saved_card.has_failed {
    @saved_card.change(_ => {})
  }
}

pub fn choose_pace(chosen: Pace) { @saved_pace.set(chosen) }

pub action ask_to_forget() {
  skip if running

  if await Question.forget_dossier.is_confirmed() { @saved_dossier.set(Dossier {}) }
}
