// Dropped letters that leave another word behind, and so have an incident of their own.
// A saved review's seal covers its incidents, so a new pun can't be on a word in an older clause.
import ./slips { Slip }

pub data Pun { meant: Text, typed: Text, headline: Text, story: Text }

fn pun(meant: Str, typed: Str, headline: Str, story: Str) -> Pun {
  Pun { meant, typed, headline, story }
}

pub const all: List<Pun> = [
  pun(
    "beard",
    "bard",
    "Poet issued to every goat",
    "Inspectors measure the bards weekly. Most run long.",
  ),
  pun(
    "bleating",
    "beating",
    "Omelets now impossible",
    "Eggs, carpets and rival football teams are all protected.",
  ),
  pun(
    "boat",
    "bat",
    "Bat given shipping duties",
    "It is doing its best, but will only work nights.",
  ),
  pun(
    "bridge",
    "bride",
    "Wedding disrupted by traffic",
    "She has been very patient, and is now charging a toll.",
  ),
  pun(
    "chain",
    "chin",
    "Ferry moored by the chin",
    "The first mate has the strongest, and is keeping it up.",
  ),
  pun(
    "coat",
    "cat",
    "Cat not consulted",
    "It declines to be worn, and has scratched a plenipotentiary.",
  ),
  pun(
    "crowns",
    "crows",
    "Debts now payable in crows",
    "The Treasury opened a window, and the economy left.",
  ),
  pun(
    "feast",
    "fast",
    "State banquet is a fast",
    "Four hundred guests sat through seven courses of nothing.",
  ),
  pun(
    "flat",
    "fat",
    "Plaice takes offense",
    "It has recalled its ambassador, and says that it's just wide.",
  ),
  pun(
    "flight",
    "fight",
    "Gulls brawl for a berth",
    "Only fighting gulls may travel, so they all are.",
  ),
  pun(
    "friends",
    "fiends",
    "Fiends officially recognized",
    "They're touched to be thought of, and arrive on Thursday.",
  ),
  pun(
    "graze",
    "gaze",
    "Goats ordered to gaze",
    "They line the cliffs, staring. Shipping has asked them to stop.",
  ),
  pun(
    "horse",
    "hose",
    "Cavalry issued with hoses",
    "The charge went well for forty feet, and then stopped sharply.",
  ),
  pun(
    "medal",
    "meal",
    "Veterans invited to a meal",
    "The worms attended, and learned too late in what capacity.",
  ),
  pun(
    "noise",
    "nose",
    "Plumber blamed for monster's nose",
    "He has had a look up it, and says that it won't be cheap.",
  ),
  pun(
    "pearl",
    "peal",
    "Oysters ring all night",
    "Nobody may take a peal from them, and they know it.",
  ),
  pun(
    "point",
    "pint",
    "Goats licensed to brew",
    "It's the same pint every time, and nobody asks how they make it.",
  ),
  pun(
    "salmon",
    "salon",
    "Hairdressers seized at sea",
    "The navy has impounded a salon, and has never looked better.",
  ),
  pun(
    "shore",
    "shoe",
    "Infant awarded to shoe",
    "The old woman who lives there says that she has enough already.",
  ),
  pun(
    "songs",
    "sons",
    "Lobsters barred from tutoring",
    "The sons of the war must now learn their Latin from a crab.",
  ),
  pun(
    "stream",
    "steam",
    "Anglers cast into kettle",
    "Both nations now fish the steam. The catch comes up cooked.",
  ),
  pun(
    "swear",
    "sear",
    "Witness fried in court",
    "It was turned once on the cabbage, and its evidence was well done.",
  ),
  pun(
    "three",
    "tree",
    "Oak's opinions capped",
    "Nobody may hold more opinions than a tree. Parliament is unaffected.",
  ),
  pun("tide", "tie", "Necktie expected twice daily", "Crowds wait on the beach for it to come in."),
  pun(
    "town",
    "ton",
    "Goat officially weighs a ton",
    "It has been barred from the ferry, and is not speaking to the census.",
  ),
  pun(
    "Whales",
    "Wales",
    "Wales declared not a fish",
    "Wales has thanked both parties for clearing that up.",
  ),
]

pub fn made_by(slip: Slip, word: Str) -> Pun? {
  if slip is not :dropped_letter(_) { return none }
  all.first_where(it => it.meant == slips.bare(word) and it.typed == slip.misprint(word))
}
