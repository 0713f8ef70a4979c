import ./slips { Slip }

fn altered(place: Size, slip: Slip) -> Article {
  var article = Article("All 25 goats, however tall shall board the ferry.")
  expect article.alter(Alteration { place, side: :right, slip })
  article
}

// The places from which one mark in the given copy catches the article's alteration.
fn winning_places(article: Article, side: Side) -> List<Size> {
  article.words(side).map(word => word.place).filter(place => {
    result = review(article, [Mark { side, place }])
    expect result.caught.size + result.false_alarms.size == 1
    result.missed.is_empty()
  })
}

test "swapped digits are marked on the number, in either copy" {
  expect winning_places(altered(1, :swapped_digits(0)), each(Side.left, Side.right)) == [1]
}

test "a comma is marked from the word on either side of it, in either copy" {
  side = each(Side.left, Side.right)
  expect winning_places(altered(2, :dropped_comma), side) == [2, 3]
  expect winning_places(altered(4, :added_comma), side) == [4, 5]
}

test "a dropped word is marked from either side of the gap, or in the copy that has it" {
  expect winning_places(altered(5, :dropped_word), :right) == [4, 6]
  expect winning_places(altered(5, :dropped_word), :left) == [4, 5, 6]
}

test "a dropped letter is marked on its word, or the word on either side" {
  expect winning_places(altered(6, :dropped_letter(2)), each(Side.left, Side.right)) == [5, 6, 7]
}

test "a doubled word is marked on either half, or beside it" {
  expect winning_places(altered(7, :doubled_word), :right) == [6, 7, 7, 8]
  expect winning_places(altered(7, :doubled_word), :left) == [6, 7, 8]
}

test "marking both copies counts once, for better or worse" {
  marks = [
    Mark { side: :left, place: 2 },
    Mark { side: :right, place: 3 },
    Mark { side: :left, place: 7 },
    Mark { side: :right, place: 7 },
  ]
  article = altered(2, :dropped_comma)
  expect review(article, marks)
    == Review { caught: article.alterations, missed: [], false_alarms: [7] }
}

test "with no marks, every alteration is missed" {
  article = altered(2, :dropped_comma)
  expect review(article, []) == Review { caught: [], missed: article.alterations, false_alarms: [] }
}
