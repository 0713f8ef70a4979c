import random
import ./article { Alteration }
import ./clauses
import ./dossier { Dossier }
import ./draft { Draft }
import ./slips { Kind, Slip }
import ./syllables
import ./widths { printed_letter_width }

const sentence =
  "No goat shall board the morning ferry unless it is carrying a ticket, a hat and a reason."

fn shown(paper: Paper, article: Article, side: Side) -> List<Text> {
  paper.lines(article, side).map(line => line.map(it => it.text()).join(" "))
}

test "the same words break differently in the two copies" {
  article = Article(sentence)
  expect shown(:wide, article, :left) == [
    "No goat shall board the morning ferry",
    "unless it is carrying a ticket, a hat and",
    "a reason.",
  ]
  expect shown(:wide, article, :right) == [
    "No goat shall board the morning ferry unless it is",
    "carrying a ticket, a hat and a reason.",
  ]
}

test "a word that is wider than the paper gets a line to itself" {
  long = "baa".repeat(20)
  expect shown(:narrow, Article("{long} a {long}"), :left) == [long, "a", long]
  expect shown(:narrow, Article(""), :left).is_empty()
}

test "a zone is a third of the line in the copy that is asked about" {
  article = Article(sentence)
  zones = List.filled_by(8, place => Paper.wide.zone(article, :left, place))
  expect zones == [:start, :start, :start, :middle, :middle, :end, :end, :start]
  expect Paper.wide.zone(article, :right, 7) == :end
}

test "a zone is measured after the alterations have moved the words" {
  var article = Article(sentence)
  expect article.alter(Alteration { place: 2, side: :left, slip: :doubled_word })
  expect Paper.wide.zone(article, :left, 6) == :start
}

fn printed(paper: Paper, text: Str) -> Text { shown(paper, Article(text), :right).join(" / ") }

const goats =
  "Goats may cross the bridge at Great Sulking, but not in groups of 30, and never while "
    + "disguised as the horse described in Annex 163."

test "the printer divides a word that won't fit, and the typist doesn't" {
  expect printed(:wide, goats)
    == "Goats may cross the bridge at Great Sulking, but not in / "
      + "groups of 30, and never while disguised as the horse de- / scribed in Annex 163."
  expect shown(:wide, Article(goats), :left).join(" / ")
    == "Goats may cross the bridge at Great / Sulking, but not in groups of 30, and / "
      + "never while disguised as the horse / described in Annex 163."
  expect printed(:narrow, goats)
    == "Goats may cross the bridge at Great Sulking, / "
      + "but not in groups of 30, and never while dis- / guised as the horse described in Annex 163."
}

const gull =
  "Any gull in flight above the ferry is a passenger, and owes 16 pence, or 947 crowns if it "
    + "should land on the Harbormaster."

test "the line takes as much of the word as fits" {
  expect printed(:narrow, gull)
    .starts_with("Any gull in flight above the ferry is a passen- / ger, and owes")
}

test "a name is divided too" {
  scapegoat =
    "The nations shall share one scapegoat, who gets Saturday off, a pension of 640 crowns, and "
      + "the blame for up to 25 scandals a year."
  expect printed(:wide, scapegoat)
    .starts_with("The nations shall share one scapegoat, who gets Satur- / day off, a pension")
}

test "an article's last word is never divided" {
  herring =
    "A red herring is not evidence, and the Admiral shall not follow one for more than 66 miles, "
      + "however patriotic it may look on a Monday."
  expect printed(:narrow, herring)
    == "A red herring is not evidence, and the Admiral / shall not follow one for more than 66 / "
      + "miles, however patriotic it may look on a / Monday."
  expect printed(:narrow, herring.replace("Monday.", "Monday in May.")).contains("a Mon- / day in")
}

fn misprinted(text: Str, place: Size, slip: Slip) -> Article {
  var article = Article(text)
  expect article.alter(Alteration { place, side: :right, slip })
  article
}

test "a misprinted word is divided as the agreed one is, and is where the half with the slip is" {
  (slip, halves, zone) = each(
    (Slip.dropped_letter(1), "ds- / guised as", Zone.end),
    (Slip.dropped_letter(2), "di- / guised as", Zone.end),
    (Slip.dropped_letter(3), "dis- / uised as", Zone.start),
    (Slip.dropped_letter(7), "dis- / guisd as", Zone.start),
    (Slip.added_comma, "dis- / guised, as", Zone.start),
  )
  article = misprinted(goats, 17, slip)
  expect shown(:narrow, article, :right).join(" / ").contains("never while {halves}")
  expect Paper.narrow.zone(article, :right, 17) == zone
}

test "a comma that fell out of a divided word is at the start of a line" {
  article = misprinted(goats.replace("disguised", "disguised,"), 17, :dropped_comma)
  expect shown(:narrow, article, :right)[2].starts_with("guised as")
  expect Paper.narrow.zone(article, :right, 17) == :start
}

test "a word that was dropped just before a divided one is at the end of the line" {
  article = misprinted(goats.replace("while", "while it"), 17, :dropped_word)
  expect shown(:narrow, article, :right)[1].ends_with("while dis-")
  expect Paper.narrow.zone(article, :right, 17) == :end
}

// The rest is a slow printer, written from README.md, who works on plain text. He shares only the
// dictionary and the widths of the letters with the real one. An entry is a word of his copy, with
// each way to divide it, shortest first.
data Entry { text: Text, place: Size, halves: List<(Text, Text)> = [] }

fn letters(text: Str) -> Int { text.lower_ascii().bytes.count(it => it is 'a'..='z') }

// The letter that the printer lost from a word is blotted out until the word has been divided.
fn blotted(article: Article, place: Size, text: Str) -> Text {
  for it in article.alterations {
    if it.side == :right and it.place == place and it.slip is :dropped_letter(at) {
      return "{text[..at]}#{text[at..]}"
    }
  }

  text
}

fn entries(article: Article) -> List<Entry> {
  words = article.words(:right)
  List.filled_by(words.size, i => {
    word = words[i]
    text = blotted(article, word.place, word.text)
    halves = syllables.breaks_in(article.agreed[word.place])
      .map(cut => (text[..cut].replace("#", ""), text[cut..].replace("#", "")))
      .filter(it => letters(it.0) >= 2 and letters(it.1) >= 3)
      .filter(_ => letters(text) >= 6 and i < words.size - 1)
    Entry { text: word.text, place: word.place, halves }
  })
}

// A line is measured with a space after it.
fn has_room_for(paper: Paper, line: Str) -> Bool {
  "{line} ".bytes.sum(it => Int(printed_letter_width(it))) <= 100 * paper.printed_ems
}

fn print_slowly(paper: Paper, article: Article) -> List<Text> {
  typed_starts = paper.lines(article, :left).map(line => line[0].word.place)
  var rest = entries(article), lines = List<Text>()
  while not rest.is_empty() {
    var count = rest.size
    while not has_room_for(paper, joined(rest[..count])) { count -= 1 }
    line = joined(rest[..count])
    if count < rest.size {
      if rest[count].halves.last_where(it => has_room_for(paper, "{line} {it.0}-"))
          is some((upper, lower)) {
        lines.push("{line} {upper}-")
        rest = [Entry { text: lower, place: rest[count].place }] + rest[count + 1..]
        continue
      }

      while count > 1 and typed_starts.has(rest[count].place) { count -= 1 }
    }

    lines.push(joined(rest[..count]))
    rest = rest[count..].list()
  }

  lines
}

fn joined(entries: [Entry]) -> Text { entries.map(it => it.text).join(" ") }

fn expect_same_lines(paper: Paper, article: Article) {
  expect paper.lines(article, :right).map(line => line.map(it => it.text()).join(" "))
    == print_slowly(paper, article)
}

test "every clause is printed as the slow printer would, whatever one slip it has" {
  set_time_limit(2m)

  (paper, seed) = (each(Paper.wide, Paper.narrow), each(0..3))
  var rng = random.new(seed)
  for clause in clauses.stock {
    passage = draft.write_out(clause, edit rng)
    expect_same_lines(paper, passage.article)
    for kind in Kind.all {
      for chance in (Draft { paper, passages: [passage] }).chances(kind, edit rng) {
        var altered = copy passage.article
        if altered.alter(chance.alteration) { expect_same_lines(paper, altered) }
      }
    }
  }
}

test "so is a clause with two slips" (seed: u32, is_wide: Bool) {
  var rng = random.new(seed)
  paper: Paper = if is_wide { :wide } else { :narrow }
  for clause in clauses.stock {
    expect_same_lines(
      paper,
      draft.type_up([clause], paper, 2, Dossier {}, edit rng).passages[0].article,
    )
  }
}
