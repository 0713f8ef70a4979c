import ./article { Alteration, Side }

// Each way that the second word of the printed copy may be divided.
fn ways(article: Article) -> List<Text> {
  word = article.words(:right)[1]
  cuts_in(word, article).map(cut => {
    Piece { word, part: :upper(cut) }.text() + Piece { word, part: :lower(cut) }.text()
  })
}

test "a division leaves two letters above and three below, and punctuation isn't a letter" {
  expect ways(Article("a passenger, too")) == ["pas-senger,", "passen-ger,"]
  expect ways(Article("an Admiral too")) == ["Ad-miral", "Admi-ral"]
  expect ways(Article("the mackerel, too")) == ["mack-erel,"]
  expect ways(Article("a {each("salmon,", "ferry,", "crowns", "174200")} too")).is_empty()
}

test "it's the letters that were printed that count" {
  (word, at, side, expected) = each(
    ("Monday,", 1, Side.right, ""),
    ("described", 1, Side.right, ""),
    ("passenger", 7, Side.right, "pas-sengr"),
    ("passenger", 1, Side.right, "ps-senger pssen-ger"),
    ("passenger", 1, Side.left, "pas-senger passen-ger"),
  )
  var article = Article("a {word} too")
  expect article.alter(Alteration { place: 1, side, slip: :dropped_letter(at) })
  expect ways(article).join(" ") == expected
}
