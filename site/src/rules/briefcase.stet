// Packs an unfinished summit or lesson into text, so that it can outlast a reload.
import crc
import json { Json }
import ./article { Side }
import ./draft { Passage }
import ./incidents { Incident }
import ./lesson { Lesson }
import ./summit { Summit }
import ./typeset { Paper }

// `tab` is never read. It keeps a tab from taking another's text for its own, which would leave two
// clocks running.
data PackedSummit { summit: Summit, tab: Text, seal: u32 }
PackedSummit is Json { is_saved = true }

// A lesson has no clock, so it needs no `tab`.
data PackedLesson { lesson: Lesson, seal: u32 }
PackedLesson is Json { is_saved = true }

// A page may die with no chance to save, so a running clock is packed with this much already spent.
// It's longer than a tick, and the player gets it back as soon as the clock stops.
const deposit_ms = 250

// What a reload should bring back. It's none once the summit is over.
fn to_keep(summit: Summit, is_clock_running: Bool) -> Summit? {
  claim (result is none) == (summit.stage is :over)
  claim if result is some(kept) {
    kept.is_later_than(summit, if is_clock_running { 250 } else { 0 })
  }

  if summit.stage is :over { return none }
  var kept = summit
  if is_clock_running { kept.spend(deposit_ms) }
  kept
}

pub fn pack_summit(summit: Summit, tab: Str, is_clock_running: Bool = false) -> Text? {
  kept = try to_keep(summit, is_clock_running)
  seal = seal_for_summit(kept)
  json.encode(PackedSummit { summit: kept, tab, seal })
}

pub fn unpack_summit(text: Str) -> Summit? {
  found = try json.try_decode<PackedSummit>(text)
  if found.seal == seal_for_summit(found.summit) { found.summit } else { none }
}

// It's none once the lesson is over.
pub fn pack_lesson(lesson: Lesson) -> Text? {
  if lesson.stage is :over { return none }
  json.encode(PackedLesson { lesson, seal: seal_for_lesson(lesson) })
}

pub fn unpack_lesson(text: Str) -> Lesson? {
  found = try json.try_decode<PackedLesson>(text)
  if found.seal == seal_for_lesson(found.lesson) { found.lesson } else { none }
}

// Reading checks the claims of each type in a save, and the seal catches other damage. The score,
// the lines and a review's incidents are worked out afresh, so another version of the game might
// not give the same ones. The seal covers those too. Any change to its text would drop every save.
fn seal_over(saved: Str, score: Int, lines: Str?, news: [Incident]) -> u32 {
  var text = "{saved} {score}{lines else ""}"
  for it in news { text.add(it.report.headline + it.report.story) }

  crc.crc32(0, text)
}

fn seal_for_summit(summit: Summit) -> u32 {
  lines = summit.latest_draft().map(it => line_lengths(it.paper, it.passages))
  news: List<Incident> = if summit.stage is :reading(_) { [] } else { summit.incidents() }
  seal_over(json.encode(summit), summit.points(), lines, news)
}

fn seal_for_lesson(lesson: Lesson) -> u32 {
  lines = lesson.latest_exercise().map(it => line_lengths(it.paper(), [it.passage()]))
  news: List<Incident> = if lesson.stage is :reading(_) { [] } else { lesson.incidents() }
  seal_over(json.encode(lesson), lesson.grade(), lines, news)
}

fn line_lengths(paper: Paper, passages: [Passage]) -> Text {
  var text = ""
  for passage in passages {
    for side in Side.all {
      for line in paper.lines(passage.article, side) {
        text.add(" {line.size}")
        if line.last()?.part is some(:upper(cut)) { text.add("-{cut}") }
      }
    }
  }

  text
}

// Whatever the text is, a draft that comes back from it differs by just its recorded alterations.
pub proof fn what_comes_back_is_sound(text: Str) {
  claim if unpack_summit(text)?.stage is some(:reading(desk)) {
    every it in desk.draft.passages {
      every place in 0..it.article.agreed.size {
        (it.article.reading(:left, place) != it.article.reading(:right, place))
          == it.article.alterations.any(alteration => alteration.place == place)
      }
    }
  }

  // Each earlier draft's score counts each of its alterations once.
  claim if unpack_summit(text) is some(back) {
    every it in back.verdicts {
      it.score.caught + it.score.missed == it.draft.alteration_count()
    }
  }
}
