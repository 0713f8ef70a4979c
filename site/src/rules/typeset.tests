import ./article { Alteration }

const sentence =
  "No goat shall board the morning ferry unless it is carrying a ticket, a hat and a reason."

fn shown(paper: Paper, article: Article, side: Side) -> List<Text> {
  paper.lines(article, side).map(line => line.map(word => word.text).join(" "))
}

test "the same words break differently in the two copies" {
  article = Article(sentence)
  expect shown(:wide, article, :left) == [
    "No goat shall board the morning ferry",
    "unless it is carrying a ticket, a hat and",
    "a reason.",
  ]
  expect shown(:wide, article, :right) == [
    "No goat shall board the morning ferry unless it is",
    "carrying a ticket, a hat and a reason.",
  ]
}

test "a word that is wider than the paper gets a line to itself" {
  long = "baa".repeat(20)
  expect shown(:narrow, Article("{long} a {long}"), :left) == [long, "a", long]
  expect shown(:narrow, Article(""), :left).is_empty()
}

test "a zone is a third of the line in the copy that is asked about" {
  article = Article(sentence)
  zones = List.filled_by(8, place => Paper.wide.zone(article, :left, place))
  expect zones == [:start, :start, :start, :middle, :middle, :end, :end, :start]
  expect Paper.wide.zone(article, :right, 7) == :end
}

test "a zone is measured after the alterations have moved the words" {
  var article = Article(sentence)
  expect article.alter(Alteration { place: 2, side: :left, slip: :doubled_word })
  expect Paper.wide.zone(article, :left, 6) == :start
}
