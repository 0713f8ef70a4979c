// Packs an unfinished summit into text, so that it can outlast a reload.
import crc
import json { Json }
import ./article { Side }
import ./draft { Draft }
import ./summit { Summit }

// `is_clock_running` is never read. It makes the text change when a tab stops another's clock.
data Briefcase { summit: Summit, is_clock_running: Bool, seal: u32 }
Briefcase is Json { is_saved = true }

// A page may die with no chance to save, so a running clock is packed with this much already spent.
// It's longer than a tick, and the player gets it back as soon as the clock stops.
const deposit_ms = 250

// This is none once the summit is over, since there's nothing to come back to.
pub fn pack(take summit: Summit, is_clock_running: Bool = false) -> Text? {
  if summit.stage is :over { return none }
  if is_clock_running { summit.spend(deposit_ms) }
  seal = seal_for(summit)
  json.encode(Briefcase { summit, is_clock_running, seal })
}

// Reading checks the claims of each type in a summit, and the seal catches other damage.
pub fn unpack(text: Str) -> Summit? {
  found = try json.try_decode<Briefcase>(text)
  if found.seal == seal_for(found.summit) { found.summit } else { none }
}

// Lines, points and incidents are worked out afresh, so another version of the game might not give
// the same ones. The seal covers those too.
fn seal_for(summit: Summit) -> u32 {
  var text = "{json.encode(summit)} {summit.points()}"
  if summit.stage is :reading(desk) {
    text.add(line_lengths(desk.draft))
  } else if summit.verdicts.last() is some(verdict) {
    text.add(line_lengths(verdict.draft))
    for it in summit.incidents() { text.add(it.report.headline + it.report.story) }
  }

  crc.crc32(0, text)
}

fn line_lengths(draft: Draft) -> Text {
  var text = ""
  for passage in draft.passages {
    for side in Side.all {
      for line in draft.paper.lines(passage.article, side) { text.add(" {line.size}") }
    }
  }

  text
}
