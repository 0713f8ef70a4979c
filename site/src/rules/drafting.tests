import ./article { Article }
import ./typeset { Paper }

test "every blank in a clause is filled, and its text is plain ASCII" (seed: u32) {
  var rng = random.new(seed)
  terms = draw_terms(edit rng)
  for clause in clauses.stock {
    expect clause.text.contains("<number>") and clause.miscount.contains("<wrong>")
    expect terms.fill(clause.text).bytes.all(byte => byte is ' '..='z' and byte != '<')
    expect not terms.fill(clause.headline + clause.fallout).has('<')
  }
}

test "the deck has each clause once, and any three in a row cover the three topics" (seed: u32) {
  var rng = random.new(seed)
  deck = shuffled_clauses(edit rng)
  expect deck.map(it => it.text).sorted() == clauses.stock.map(it => it.text).sorted()
  for i in 2..deck.size { expect Set.of(deck[i - 2..=i].map(it => it.topic)).size == 3 }
}

test "no clause breaks into the same lines in both copies" {
  var rng = random.new(each(0..20))
  terms = draw_terms(edit rng)
  for clause in clauses.stock {
    article = Article(terms.fill(clause.text))
    for paper in Paper.all {
      expect paper.lines(article, :left) != paper.lines(article, :right)
    }
  }
}

test "there are sixteen clauses on each topic, and each has its own words and incidents" {
  expect clauses.stock.size == 48
  for topic in clauses.Topic.all { expect clauses.stock.count(it => it.topic == topic) == 16 }
  written = clauses.stock.flat_map(it => [it.text, it.miscount, it.headline, it.fallout])
  expect Set.of(written).size == 4 * 48
}
