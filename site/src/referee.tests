// A referee for the page, written from README.md. It lines the two copies up from their text on the
// screen, and so checks the places that the page gives its words, which no proof reaches.
import json
import test_tabs { BrowserTab, css, open_tab }
import ./device { saved_dossier, store_dossier }
import ./player { passage_selector, read_words, submit, word_at, words }
import ./rules/dossier { Sighting }
import ./rules/slips { Kind }
import ./rules/typeset { Zone }

with test_tabs

// One agreed word: where it's shown in each copy, as counts of words, and how the copies differ.
data Pair { left: List<Int>, right: List<Int>, kind: Kind? = none }

fn line_up(left: [Text], right: [Text]) -> List<Pair> {
  var pairs = List<Pair>(), i = 0, j = 0
  while i < left.size {
    pair = pair_at(left, right, i, j)
    i += pair.left.size
    j += pair.right.size
    pairs.push(pair)
  }

  expect j == right.size
  pairs
}

fn pair_at(left: [Text], right: [Text], i: Int, j: Int) -> Pair {
  if left[i] == right[j] {
    if left.get(i + 1) == left[i] {
      return Pair { left: [i, i + 1], right: [j], kind: :doubled_word }
    }

    if right.get(j + 1) == right[j] {
      return Pair { left: [i], right: [j, j + 1], kind: :doubled_word }
    }

    return Pair { left: [i], right: [j] }
  }

  if left.get(i + 1) is some(next) and right.get(j + 1) == next {
    return Pair { left: [i], right: [j], kind: misprint_kind(left[i], right[j]) }
  }

  if left.get(i + 1) == right[j] { return Pair { left: [i], right: [], kind: :dropped_word } }
  expect left[i] == right[j + 1]
  Pair { left: [], right: [j], kind: :dropped_word }
}

test "the referee lines up copies in which the last word but one was dropped" {
  whole: List<Text> = ["Charter", "of", "1601."]
  short: List<Text> = ["Charter", "1601."]
  expect line_up(whole, short)[1] == Pair { left: [1], right: [], kind: :dropped_word }
  expect line_up(short, whole)[1] == Pair { left: [], right: [1], kind: :dropped_word }
}

fn misprint_kind(a: Str, b: Str) -> Kind {
  if a == "{b}," or b == "{a}," { return :comma }
  if a[0].is_digit() and a.bytes.sorted() == b.bytes.sorted() { return :swapped_digits }
  expect (a.size - b.size).abs() == 1
  :dropped_letter
}

// Whether a mark this many words after an alteration catches it.
table is_in_reach(kind: Kind, offset: Int) -> Bool {
  _               | 0  => true
  :swapped_digits | _  => false
  _               | 1  => true
  :comma          | _  => false
  _               | -1 => true
  _               | _  => false
}

fn catches(pairs: [Pair], marked: Int, altered: Int) -> Bool {
  pairs[altered].kind is some(kind) and is_in_reach(kind, marked - altered)
}

// An alteration, with what each copy has in its place.
data Finding { passage: Int, kind: Kind, left: Text, right: Text, is_caught: Bool }

data Ruling { findings: List<Finding> = [], false_alarms: List<Text> = [] }

// Marks the word that's `offset` words from each difference, and rules on those marks.
fn mark_near_differences(tab: BrowserTab, side: Str, offset: Int) -> Ruling {
  var ruling = Ruling {}
  for passage in 0..tab.count(css(".sheet.left .passage")) {
    left = words(tab, "left", passage)
    right = words(tab, "right", passage)
    pairs = line_up(left, right)
    altered = List.filled_by(pairs.size, at => Int(at)).filter(at => pairs[at].kind is not none)
    var marked = List<Int>()
    for at in altered {
      pair = pairs.get(at + offset) else continue
      shown = (if side == "left" { pair.left.last() } else { pair.right.last() }) else continue
      tab.click(word_at(tab, side, passage, shown))
      marked.push(at + offset)
      if not altered.any(other => catches(pairs, at + offset, other)) {
        ruling.false_alarms.push(left[pair.left[0]])
      }
    }

    for at, pair in pairs {
      kind = pair.kind else continue
      ruling.findings.push(Finding {
        passage,
        kind,
        left: pair.left.map(i => left[i]).join(" "),
        right: pair.right.map(j => right[j]).join(" "),
        is_caught: marked.any(mark => catches(pairs, mark, at)),
      })
    }
  }

  ruling
}

// Sightings that steer the typists to these kinds.
fn bait_for(kinds: [Kind]) -> List<Sighting> {
  Kind.all.map(kind => Sighting { kind, zone: :middle, was_missed: kinds.has(kind) }).repeat(4)
}

// What the note under a copy would say if its typist had made the slip, or none if they can't have.
fn blame(kind: Kind, own: Str, other: Str) -> Text? {
  (typed, meant) = (own.trim_suffix(",").trim_suffix("."), other.trim_suffix(",").trim_suffix("."))
  match kind {
    :comma if own.ends_with(",") => "A comma crept in after “{meant}”"
    :comma => "The comma after “{meant}” fell out"
    :swapped_digits => "{meant} became {typed}"
    :doubled_word if own.size > other.size => "“{meant}” was typed twice"
    :dropped_letter if own.size < other.size => "“{meant}” became “{typed}”"
    :dropped_word if own.is_empty() => "“{meant}” was left out"
    else => none
  }
}

// Expects one note about the finding, and returns the copy that it's under and what it reports.
fn read_note(tab: BrowserTab, finding: Finding) -> (Text, Sighting) {
  outcome = if finding.is_caught { "Caught" } else { "Missed" }
  var found = List<(Text, Sighting)>()
  for (side, own, other) in [
    ("left", finding.left, finding.right),
    ("right", finding.right, finding.left),
  ] {
    slip = blame(finding.kind, own, other) else continue
    notes = tab.texts(css("{passage_selector(side, finding.passage)} .notes li"))
    for zone in Zone.all {
      if notes.has("{outcome}. {slip} ({zone.name} of the line)") {
        found.push((side, Sighting { kind: finding.kind, zone, was_missed: not finding.is_caught }))
      }
    }
  }

  expect found.size == 1
  found[0]
}

// The text of the findings that one copy should highlight, in order.
fn highlights(findings: [Finding], side: Str) -> Text {
  findings
    .map(it => if side == "left" { it.left } else { it.right })
    .filter(it => not it.is_empty())
    .join(" ")
}

// `known` is how many sightings the dossier had before.
fn expect_upheld(tab: BrowserTab, ruling: Ruling, known: Size) {
  caught = ruling.findings.filter(it => it.is_caught)
  missed = ruling.findings.filter(it => not it.is_caught)
  expect tab.count(css(".notes .caught")) == caught.size
  expect tab.count(css(".notes .missed")) == missed.size
  expect tab.texts(css(".notes .false-alarm"))
    == ruling.false_alarms.map(word => "False alarm. Both copies have “{word}”")
  expect tab.count(css(".incident")) == missed.size

  notes = ruling.findings.map(finding => read_note(tab, finding))
  dossier = saved_dossier(tab) else panic("it's saved")
  expect dossier.sightings[known..].map(it => json.encode(it)).sorted()
    == notes.map(note => json.encode(note.1)).sorted()

  for side in ["left", "right"] {
    expect read_words(tab, ".sheet.{side} .word.caught").join(" ") == highlights(caught, side)
    expect read_words(tab, ".sheet.{side} .word.missed").join(" ") == highlights(missed, side)
    expect tab.texts(css(".excerpt.{side} mark")).join(" ") == highlights(missed, side)
    expect tab.count(css(".excerpt.{side} .at-fault"))
      == notes.count(note => note.0 == side and note.1.was_missed and note.1.kind != :dropped_word)
  }
}

test "every kind of alteration is caught from just the words that README.md says, in either copy" {
  set_time_limit(2m)

  side = each("left", "right")
  offset = each(-2..=2)
  tab = open_tab("/")
  tab.click("Open the summit")
  var untried = Kind.all.list()
  while not untried.is_empty() {
    ruling = mark_near_differences(tab, side, offset)
    untried.retain(kind => not ruling.findings.any(it => it.kind == kind))
    bait = bait_for(untried)
    store_dossier(tab, bait)
    submit(tab)
    expect_upheld(tab, ruling, bait.size)
    tab.click("Carry on")
    if tab.is_visible("Open another summit") { tab.click("Open another summit") }
  }
}
