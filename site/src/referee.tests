// A referee for the page, written from README.md. It lines the two copies up from their text on the
// screen, and so checks the places that the page gives its words, which no proof reaches.
import json
import test_tabs { BrowserTab, css, open_tab }
import ./player { submit, word_at, words }
import ./rules/dossier { Dossier, Sighting }
import ./rules/slips { Kind }

with test_tabs

// One agreed word: where it's shown in each copy, as counts of words, and how the copies differ.
data Pair { left: List<Int>, right: List<Int>, kind: Kind? = none }

fn line_up(left: [Text], right: [Text]) -> List<Pair> {
  var pairs = List<Pair>(), i = 0, j = 0
  while i < left.size {
    pair = pair_at(left, right, i, j)
    i += pair.left.size
    j += pair.right.size
    pairs.push(pair)
  }

  expect j == right.size
  pairs
}

fn pair_at(left: [Text], right: [Text], i: Int, j: Int) -> Pair {
  if left[i] == right[j] {
    if left.get(i + 1) == left[i] {
      return Pair { left: [i, i + 1], right: [j], kind: :doubled_word }
    }

    if right.get(j + 1) == right[j] {
      return Pair { left: [i], right: [j, j + 1], kind: :doubled_word }
    }

    return Pair { left: [i], right: [j] }
  }

  if left[i + 1] == right[j + 1] {
    return Pair { left: [i], right: [j], kind: misprint_kind(left[i], right[j]) }
  }

  if left[i + 1] == right[j] { return Pair { left: [i], right: [], kind: :dropped_word } }
  expect left[i] == right[j + 1]
  Pair { left: [], right: [j], kind: :dropped_word }
}

fn misprint_kind(a: Str, b: Str) -> Kind {
  if a == "{b}," or b == "{a}," { return :comma }
  if a[0].is_digit() and a.bytes.sorted() == b.bytes.sorted() { return :swapped_digits }
  expect (a.size - b.size).abs() == 1
  :dropped_letter
}

// Whether a mark this many words after an alteration catches it.
table is_in_reach(kind: Kind, offset: Int) -> Bool {
  _               | 0  => true
  :swapped_digits | _  => false
  _               | 1  => true
  :comma          | _  => false
  _               | -1 => true
  _               | _  => false
}

fn catches(pairs: [Pair], marked: Int, altered: Int) -> Bool {
  pairs[altered].kind is some(kind) and is_in_reach(kind, marked - altered)
}

data Ruling { caught: List<Kind> = [], missed: List<Kind> = [], false_alarms: Int = 0 }

// Marks the word that's `offset` words from each difference, and rules on those marks.
fn mark_near_differences(tab: BrowserTab, side: Str, offset: Int) -> Ruling {
  var ruling = Ruling {}
  for passage in 0..tab.count(css(".sheet.left .passage")) {
    pairs = line_up(words(tab, "left", passage), words(tab, "right", passage))
    altered = List.filled_by(pairs.size, at => Int(at)).filter(at => pairs[at].kind is not none)
    var marked = List<Int>()
    for at in altered {
      pair = pairs.get(at + offset) else continue
      shown = (if side == "left" { pair.left.last() } else { pair.right.last() }) else continue
      tab.click(word_at(tab, side, passage, shown))
      marked.push(at + offset)
    }

    for at, pair in pairs {
      kind = pair.kind else continue
      is_caught = marked.any(mark => catches(pairs, mark, at))
      if is_caught { ruling.caught.push(kind) } else { ruling.missed.push(kind) }
    }

    ruling.false_alarms += marked.count(mark => not altered.any(at => catches(pairs, mark, at)))
  }

  ruling
}

// Saves a dossier that steers the typists to these kinds, and returns its size.
fn invite(tab: BrowserTab, kinds: [Kind]) -> Size {
  sightings =
    Kind.all.map(kind => Sighting { kind, zone: :middle, was_missed: kinds.has(kind) }).repeat(4)
  tab.store(:local, "dossier", json.encode(Dossier { sightings }))
  sightings.size
}

fn expect_upheld(tab: BrowserTab, ruling: Ruling, known: Size) {
  expect tab.count(css(".notes .caught")) == ruling.caught.size
  expect tab.count(css(".notes .missed")) == ruling.missed.size
  expect tab.count(css(".notes .false-alarm")) == ruling.false_alarms
  expect tab.count(css(".incident")) == ruling.missed.size

  learned = json.decode<Dossier>(tab.stored(:local, "dossier") else "").sightings[known..].list()
  for kind in Kind.all {
    expect learned.count(it => it.kind == kind and it.was_missed)
      == ruling.missed.count(it => it == kind)
    expect learned.count(it => it.kind == kind and not it.was_missed)
      == ruling.caught.count(it => it == kind)
  }
}

test "every kind of alteration is caught from just the words that README.md says, in either copy" {
  set_time_limit(2m)

  side = each("left", "right")
  offset = each(-2..=2)
  tab = open_tab("/")
  tab.click("Open the summit")
  var untried = Kind.all.list()
  while not untried.is_empty() {
    ruling = mark_near_differences(tab, side, offset)
    untried.retain(kind => not ruling.caught.has(kind) and not ruling.missed.has(kind))
    known = invite(tab, untried)
    submit(tab)
    expect_upheld(tab, ruling, known)
    tab.click("Carry on")
    if tab.is_visible("Open another summit") { tab.click("Open another summit") }
  }
}
