// Turns the stock clauses into the agreed wording of a treaty.
import random { Rng }
import ./clauses { Clause }

const officials: List<Text> = [
  "Admiral", "Postmaster", "Chancellor", "Harbormaster", "Archduke", "Treasurer", "Ambassador",
]

const places: List<Text> = [
  "Little Snoring", "Cape Dismay", "Port Mutton", "Great Sulking", "Nether Wallop", "Point Moot",
  "Much Dithering", "Soggy Bottom",
]

const days: List<Text> = ["Monday", "Tuesday", "Wednesday", "Thursday", "Friday", "Saturday"]

const fishes: List<Text> = ["sardines", "haddock", "mackerel", "pilchards", "flounders", "sprats"]

const moods: List<Text> = [
  "sarcastic", "dignified", "melancholy", "patriotic", "punctual", "suspicious", "romantic",
]

const accords: List<Text> = ["Treaty", "Accord", "Convention", "Protocol", "Compromise", "Truce"]

// The particulars that fill the blanks of one clause, and of any incident that comes of it.
pub data Terms {
  official: Text,
  place: Text,
  day: Text,
  fish: Text,
  mood: Text,
  number: Int,
  form: Int,
  fine: Int,
  year: Int,
}

fn one_of(choices: [Text], edit rng: Rng) -> Text { choices[rng.below(choices.size)] }

// The four numbers have separate ranges, so a number's value says which blank it fills.
pub fn draw_terms(edit rng: Rng) -> Terms {
  Terms {
    official: one_of(officials, edit rng),
    place: one_of(places, edit rng),
    day: one_of(days, edit rng),
    fish: one_of(fishes, edit rng),
    mood: one_of(moods, edit rng),
    number: rng.between(12, 98),
    form: rng.between(112, 498),
    fine: rng.between(512, 989),
    year: rng.between(1412, 1898),
  }
}

pub fn Terms.fill(self, template: Str) -> Text {
  template
    .replace("<official>", @official)
    .replace("<place>", @place)
    .replace("<day>", @day)
    .replace("<fish>", @fish)
    .replace("<mood>", @mood)
    .replace("<number>", "{@number}")
    .replace("<form>", "{@form}")
    .replace("<fine>", "{@fine}")
    .replace("<year>", "{@year}")
}

pub fn draw_title(edit rng: Rng) -> Text {
  "The {one_of(accords, edit rng)} of {one_of(places, edit rng)}"
}

// All the clauses in a random order, in which the three topics take turns.
pub fn shuffled_clauses(edit rng: Rng) -> List<Clause> {
  var piles = clauses.stock.group_by(clause => clause.topic).values()
  rng.shuffle(edit piles)
  for edit pile in piles { rng.shuffle(edit pile) }

  var deck = List<Clause>()
  tallest = piles.map(pile => pile.size).max() else panic("there are clauses in stock")
  for _ in 0..tallest {
    for edit pile in piles {
      if pile.pop() is some(clause) { deck.push(clause) }
    }
  }

  deck
}
