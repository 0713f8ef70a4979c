fn text_of(article: Article, side: Side) -> Text {
  article.words(side).map(word => word.text).join(" ")
}

test "each alteration shows in its own copy alone" {
  var article = Article("No goat, however tall, shall board the ferry with 25 friends aboard.")
  expect article.alter(Alteration { place: 1, side: :left, slip: :dropped_comma })
  expect article.alter(Alteration { place: 6, side: :right, slip: :doubled_word })
  expect article.alter(Alteration { place: 9, side: :left, slip: :swapped_digits(0) })
  expect text_of(article, :left)
    == "No goat however tall, shall board the ferry with 52 friends aboard."
  expect text_of(article, :right)
    == "No goat, however tall, shall board the the ferry with 25 friends aboard."
}

test "a word keeps its place when the words before it are doubled or dropped" {
  var article = Article("a b c d e f")
  expect article.alter(Alteration { place: 1, side: :left, slip: :doubled_word })
  expect article.alter(Alteration { place: 4, side: :left, slip: :dropped_word })
  expect article.words(:left).map(word => word.place) == [0, 1, 1, 2, 3, 5]
  expect article.words(:left).find_where(word => word.is_repeat) == 2
}

test "spacing and line breaks are no part of the text" {
  expect Article("  No goat\nshall   board.\n") == Article("No goat shall board.")
}

test "an alteration is refused at either end, beside a twin, or close to another" {
  var article = Article("one two three four four five six")
  for place in [0, 3, 4, 6, 7] {
    expect not article.alter(Alteration { place, side: :left, slip: :dropped_word })
  }

  expect article.alter(Alteration { place: 1, side: :left, slip: :added_comma })
  expect not article.alter(Alteration { place: 1, side: :right, slip: :added_comma })
  expect not article.alter(Alteration { place: 2, side: :right, slip: :added_comma })
  expect article.alter(Alteration { place: 5, side: :right, slip: :added_comma })
}
