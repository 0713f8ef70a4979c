import ./article { Alteration }
import ./slips { Slip }

const sentence =
  "No goat shall board the morning ferry unless it is carrying a ticket, a hat and a reason."

fn shown(paper: Paper, article: Article, side: Side) -> List<Text> {
  paper.lines(article, side).map(line => line.map(it => it.text()).join(" "))
}

test "the same words break differently in the two copies" {
  article = Article(sentence)
  expect shown(:new_wide, article, :left) == [
    "No goat shall board the morning ferry",
    "unless it is carrying a ticket, a hat and",
    "a reason.",
  ]
  expect shown(:new_wide, article, :right) == [
    "No goat shall board the morning ferry unless it is",
    "carrying a ticket, a hat and a reason.",
  ]
}

test "a word that is wider than the paper gets a line to itself" {
  long = "baa".repeat(20)
  expect shown(:new_narrow, Article("{long} a {long}"), :left) == [long, "a", long]
  expect shown(:new_narrow, Article(""), :left).is_empty()
}

test "a zone is a third of the line in the copy that is asked about" {
  article = Article(sentence)
  zones = List.filled_by(8, place => Paper.new_wide.zone(article, :left, place))
  expect zones == [:start, :start, :start, :middle, :middle, :end, :end, :start]
  expect Paper.new_wide.zone(article, :right, 7) == :end
}

test "a zone is measured after the alterations have moved the words" {
  var article = Article(sentence)
  expect article.alter(Alteration { place: 2, side: :left, slip: :doubled_word })
  expect Paper.new_wide.zone(article, :left, 6) == :start
}

fn printed(paper: Paper, text: Str) -> Text { shown(paper, Article(text), :right).join(" / ") }

const goats =
  "Goats may cross the bridge at Great Sulking, but not in groups of 30, and never while "
    + "disguised as the horse described in Annex 163."

test "the printer divides a word that won't fit, and the typist doesn't" {
  expect printed(:new_wide, goats)
    == "Goats may cross the bridge at Great Sulking, but not in / "
      + "groups of 30, and never while disguised as the horse de- / scribed in Annex 163."
  expect shown(:new_wide, Article(goats), :left).join(" / ")
    == "Goats may cross the bridge at Great / Sulking, but not in groups of 30, and / "
      + "never while disguised as the horse / described in Annex 163."
  expect printed(:new_narrow, goats)
    == "Goats may cross the bridge at Great Sulking, / "
      + "but not in groups of 30, and never while dis- / guised as the horse described in Annex 163."
}

const gull =
  "Any gull in flight above the ferry is a passenger, and owes 16 pence, or 947 crowns if it "
    + "should land on the Harbormaster."

test "the line takes as much of the word as fits" {
  expect printed(:new_narrow, gull)
    .starts_with("Any gull in flight above the ferry is a passen- / ger, and owes")
}

test "a name is divided too" {
  scapegoat =
    "The nations shall share one scapegoat, who gets Saturday off, a pension of 640 crowns, and "
      + "the blame for up to 25 scandals a year."
  expect printed(:new_wide, scapegoat)
    .starts_with("The nations shall share one scapegoat, who gets Satur- / day off, a pension")
}

test "an article's last word is never divided" {
  herring =
    "A red herring is not evidence, and the Admiral shall not follow one for more than 66 miles, "
      + "however patriotic it may look on a Monday."
  expect printed(:new_narrow, herring)
    == "A red herring is not evidence, and the Admiral / shall not follow one for more than 66 / "
      + "miles, however patriotic it may look on a / Monday."
  expect printed(:new_narrow, herring.replace("Monday.", "Monday in May."))
    .contains("a Mon- / day in")
}

fn misprinted(text: Str, place: Size, slip: Slip) -> Article {
  var article = Article(text)
  expect article.alter(Alteration { place, side: :right, slip })
  article
}

test "a misprinted word is divided as the agreed one is, and is where the half with the slip is" {
  (slip, halves, zone) = each(
    (Slip.dropped_letter(1), "ds- / guised as", Zone.end),
    (Slip.dropped_letter(2), "di- / guised as", Zone.end),
    (Slip.dropped_letter(3), "dis- / uised as", Zone.start),
    (Slip.dropped_letter(7), "dis- / guisd as", Zone.start),
    (Slip.added_comma, "dis- / guised, as", Zone.start),
  )
  article = misprinted(goats, 17, slip)
  expect shown(:new_narrow, article, :right).join(" / ").contains("never while {halves}")
  expect Paper.new_narrow.zone(article, :right, 17) == zone
}

test "a comma that fell out of a divided word is at the start of a line" {
  article = misprinted(goats.replace("disguised", "disguised,"), 17, :dropped_comma)
  expect shown(:new_narrow, article, :right)[2].starts_with("guised as")
  expect Paper.new_narrow.zone(article, :right, 17) == :start
}

test "a word that was dropped just before a divided one is at the end of the line" {
  article = misprinted(goats.replace("while", "while it"), 17, :dropped_word)
  expect shown(:new_narrow, article, :right)[1].ends_with("while dis-")
  expect Paper.new_narrow.zone(article, :right, 17) == :end
}
