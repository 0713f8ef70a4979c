// Packs an unfinished summit or lesson into text, so that it can outlast a reload.
import crc
import json { Json }
import ./article { Side }
import ./draft { Passage }
import ./lesson { Lesson }
import ./summit { Summit }
import ./typeset { Paper }

// `tab` is never read. It keeps a tab from taking another's text for its own.
data Briefcase { summit: Summit, tab: Text, seal: u32 }
Briefcase is Json { is_saved = true }

// A page may die with no chance to save, so a running clock is packed with this much already spent.
// It's longer than a tick, and the player gets it back as soon as the clock stops.
const deposit_ms = 250

// What a reload should bring back. It's none once the summit is over.
fn to_keep(summit: Summit, is_clock_running: Bool) -> Summit? {
  claim (result is none) == (summit.stage is :over)
  claim if result is some(kept) {
    kept.is_later_than(summit, if is_clock_running { 250 } else { 0 })
  }

  if summit.stage is :over { return none }
  var kept = summit
  if is_clock_running { kept.spend(deposit_ms) }
  kept
}

pub fn pack(summit: Summit, tab: Str, is_clock_running: Bool = false) -> Text? {
  kept = try to_keep(summit, is_clock_running)
  seal = seal_for(kept)
  json.encode(Briefcase { summit: kept, tab, seal })
}

// Reading checks the claims of each type in a summit, and the seal catches other damage.
pub fn unpack(text: Str) -> Summit? {
  found = try json.try_decode<Briefcase>(text)
  if found.seal == seal_for(found.summit) { found.summit } else { none }
}

// Lines, points and incidents are worked out afresh, so another version of the game might not give
// the same ones. The seal covers those too.
fn seal_for(summit: Summit) -> u32 {
  var text = "{json.encode(summit)} {summit.points()}"
  if summit.stage is :reading(desk) {
    text.add(line_lengths(desk.draft.paper, desk.draft.passages))
  } else if summit.verdicts.last() is some(verdict) {
    text.add(line_lengths(verdict.draft.paper, verdict.draft.passages))
    for it in summit.incidents() { text.add(it.report.headline + it.report.story) }
  }

  crc.crc32(0, text)
}

data Satchel { lesson: Lesson, seal: u32 }
Satchel is Json { is_saved = true }

// It's none once the lesson is over.
pub fn pack_lesson(lesson: Lesson) -> Text? {
  if lesson.stage is :over { return none }
  json.encode(Satchel { lesson, seal: seal_for_lesson(lesson) })
}

pub fn unpack_lesson(text: Str) -> Lesson? {
  found = try json.try_decode<Satchel>(text)
  if found.seal == seal_for_lesson(found.lesson) { found.lesson } else { none }
}

fn seal_for_lesson(lesson: Lesson) -> u32 {
  var text = "{json.encode(lesson)} {lesson.grade()}"
  if lesson.stage is :reading(current) {
    text.add(line_lengths(current.paper(), [current.passage()]))
  } else if lesson.handed_in.last() is some(last) {
    text.add(line_lengths(last.paper(), [last.passage()]))
    for it in lesson.incidents() { text.add(it.report.headline + it.report.story) }
  }

  crc.crc32(0, text)
}

fn line_lengths(paper: Paper, passages: [Passage]) -> Text {
  var text = ""
  for passage in passages {
    for side in Side.all {
      for line in paper.lines(passage.article, side) {
        text.add(" {line.size}")
        if line.last()?.part is some(:upper(cut)) { text.add("-{cut}") }
      }
    }
  }

  text
}

// Whatever the text is, a draft that comes back from it differs by just its recorded alterations.
pub proof fn what_comes_back_is_sound(text: Str) {
  claim if unpack(text)?.stage is some(:reading(desk)) {
    every it in desk.draft.passages {
      every place in 0..it.article.agreed.size {
        (it.article.reading(:left, place) != it.article.reading(:right, place))
          == it.article.alterations.any(alteration => alteration.place == place)
      }
    }
  }

  // Each earlier draft's score counts each of its alterations once.
  claim if unpack(text) is some(back) {
    every it in back.verdicts {
      it.score.caught + it.score.missed == it.draft.alteration_count()
    }
  }
}
