import ./article { Alteration, Article }
import ./division
import ./puns
import ./slips { Kind, Slip }
import ./typeset { Paper }

test "every blank in a clause is filled, and its text is plain ASCII" (seed: u32) {
  var rng = random.new(seed)
  terms = draw_terms(edit rng)
  for clause in clauses.stock {
    expect clause.text.contains("<number>") and clause.miscount.contains("<wrong>")
    expect terms.fill(clause.text).bytes.all(byte => byte is ' '..='z' and byte != '<')
    expect not terms.fill(clause.headline + clause.fallout).has('<')
  }
}

test "the deck has each clause once, and any three in a row cover the three topics" (seed: u32) {
  var rng = random.new(seed)
  deck = shuffled_clauses(edit rng)
  expect deck.map(it => it.text).sorted() == clauses.stock.map(it => it.text).sorted()
  for i in 2..deck.size { expect Set.of(deck[i - 2..=i].map(it => it.topic)).size == 3 }
}

test "no clause breaks into the same lines in both copies" {
  var rng = random.new(each(0..20))
  terms = draw_terms(edit rng)
  for clause in clauses.stock {
    article = Article(terms.fill(clause.text))
    for paper in Paper.all {
      expect paper.lines(article, :left) != paper.lines(article, :right)
    }
  }
}

test "there are sixteen clauses on each topic, and each has its own words and incidents" {
  expect clauses.stock.size == 48
  for topic in clauses.Topic.all { expect clauses.stock.count(it => it.topic == topic) == 16 }
  written = clauses.stock.flat_map(it => [it.text, it.miscount, it.headline, it.fallout])
  expect Set.of(written).size == 4 * 48
}

// Between them, these have every clause with every name, day, fish and mood.
fn every_wording() -> List<Article> {
  var rng = random.new(1)
  longest = [officials, places, days, fishes, moods].map(it => it.size).max() else panic("five")
  List.filled_by(longest, i => i).flat_map(i => {
    terms = Terms {
      ..draw_terms(edit rng),
      official: officials[i % officials.size],
      place: places[i % places.size],
      day: days[i % days.size],
      fish: fishes[i % fishes.size],
      mood: moods[i % moods.size],
    }

    clauses.stock.map(clause => Article(terms.fill(clause.text)))
  })
}

// The word as agreed, each thing that a typist may make of it, and any halves that those may have.
fn printings(clean: Article, place: Size) -> List<Text> {
  var articles: List<Article> = [clean], printed = List<Text>()
  for slip in Kind.all.flat_map(kind => kind.slips_in(clean.agreed[place])) {
    var altered = copy clean
    if altered.alter(Alteration { place, side: :right, slip }) { articles.push(altered) }
  }

  for it in articles {
    for text in it.reading(:right, place) {
      printed.push(text)
      for cut in division.cuts_in(article.Word { text, place }, it) {
        printed.extend([text[..cut], text[cut..]])
      }
    }
  }

  printed
}

test "no word of any clause can be printed as a barred one, whole or divided" {
  set_time_limit(2m)

  var printed = Set<Text>()
  for clean in every_wording() {
    for place in 0..clean.agreed.size {
      for text in printings(clean, place) { printed.add(slips.bare(text)) }
    }
  }

  expect printed.keys().filter(it => slips.is_barred(it)) == []
  for text in ["cunt", "cunts", "cunted", "hore"] { expect not printed.has(text) }

  // Those words can still lose their other letters.
  for text in ["cont", "conts", "couts", "conted", "hrse", "hose"] { expect printed.has(text) }
  expect puns.made_by(Slip.dropped_letter(2), "horse,")?.headline == "Cavalry issued with hoses"
}
