// The stock of clauses that treaties are made from, and what goes wrong when each is mistyped.
// Words in angle brackets are filled in by drafting.stet. A clause's first and last words are
// never altered, so a pun or a number that's there can't cause an incident.

pub type Topic = goats | ferries | fishing

// `miscount` is the story if the digits of <number> are swapped to make <wrong>. `headline` and
// `fallout` are for a slip that throws the whole clause into doubt.
pub data Clause { topic: Topic, text: Text, miscount: Text, headline: Text, fallout: Text }

pub const stock: List<Clause> = goat_clauses + ferry_clauses + fishing_clauses

const goat_clauses: List<Clause> = [
  Clause {
    topic: :goats,
    text: "No more than <number> goats, however <mood>, shall graze on the coast at <place>, as was agreed in <year> and regretted ever since.",
    miscount: "Exactly <wrong> goats have been sent to <place>, and they consider the matter closed.",
    headline: "Goats annex <place>",
    fallout: "The goats have since eaten the border, and nobody can remember where it was.",
  },
  Clause {
    topic: :goats,
    text: "Any goat that eats a passport, in whole or in part, becomes a citizen for <number> days and must not be asked to complete Form <form>.",
    miscount: "A goat has served <wrong> days as a citizen, and timed them to include the election.",
    headline: "Goat elected mayor",
    fallout: "A goat that ate nine passports has voted nine times, and won by eight.",
  },
  Clause {
    topic: :goats,
    text: "The <official> shall measure the beard of every <mood> goat on <day>, and any beard over <number> inches is taxed at <fine> crowns.",
    miscount: "The limit now stands at <wrong> inches, and the whole budget has been combed for errors.",
    headline: "Archbishop taxed as goat",
    fallout: "Inspectors now measure every beard that they meet. The Archbishop has been given a bell.",
  },
  Clause {
    topic: :goats,
    text: "Goats may cross the bridge at <place>, but not in groups of <number>, and never while disguised as the horse described in Annex <form>.",
    miscount: "Guards watching for groups of <wrong> have waved through an entire invasion.",
    headline: "Cavalry found to be goats",
    fallout: "An audit of the Royal Horse Guards has turned up no horses, and a great many long coats.",
  },
  Clause {
    topic: :goats,
    text: "Each nation shall send the other <number> wheels of cheese every <day>, in memory of the friends who fell asleep at the Congress of <year>.",
    miscount: "A delivery of <wrong> wheels has been taken as an insult, and rolled back at speed.",
    headline: "Cheese declared a weapon",
    fallout: "The cheese is now delivered by cannon. Both sides agree that it arrives sooner.",
  },
  Clause {
    topic: :goats,
    text: "A goat found on the embassy roof, whether invited or not, enjoys full immunity for <number> hours and a coat worth <fine> crowns.",
    miscount: "Police waited <wrong> hours with a ladder, which the goat has now also claimed.",
    headline: "Goat granted asylum",
    fallout: "The goat now holds the upper floors, and receives the Ambassador by appointment.",
  },
  Clause {
    topic: :goats,
    text: "At the feast of <place>, the goats shall eat first, the <official> second, and the <number> heroes of <year> only if there is time.",
    miscount: "Places were laid for <wrong> heroes, and the seating plan is now a matter for the navy.",
    headline: "<official> served as second course",
    fallout: "The <official> was garnished before anyone checked, but is said to be comfortable.",
  },
  Clause {
    topic: :goats,
    text: "All bleating is forbidden within <number> yards of the border, except by <mood> goats, or by ministers who have first paid <fine> crowns.",
    miscount: "The quiet zone has been redrawn at <wrong> yards, straight through the opera house.",
    headline: "Parliament silenced",
    fallout: "Officers unable to tell the difference have closed Parliament. Productivity has doubled.",
  },
  Clause {
    topic: :goats,
    text: "A goat called as a witness shall swear on a cabbage, and may not eat more than <number> pages of the evidence, or any part of the <official>.",
    miscount: "The witness ate <wrong> pages as directed, and the jury is waiting for the facts to emerge.",
    headline: "Witness eats verdict",
    fallout: "The judge has ruled that the goat now contains the law, and must be consulted.",
  },
  Clause {
    topic: :goats,
    text: "No goat shall be knighted before the age of <number>, nor, once knighted, be milked on a <day> by anyone below the rank of <official>.",
    miscount: "With the age set at <wrong>, the Palace has had to knight a rug.",
    headline: "Dame Nibbles raises army",
    fallout: "She has sworn to defend the realm, and has started on the hedges.",
  },
  Clause {
    topic: :goats,
    text: "Laundry hung within <number> feet of a goat is deemed a gift, and its owner shall bow, look <mood>, and go home to <place> in a sack.",
    miscount: "Every shirt within <wrong> feet has been gratefully received, some with the owner inside.",
    headline: "Nation down to its last trousers",
    fallout: "The Cabinet is sharing them, and can now meet only one at a time.",
  },
  Clause {
    topic: :goats,
    text: "The census of <year> having counted the same goat <number> times, that goat shall rank as a town, and be given a bank, a band and a bishop.",
    miscount: "At <wrong> inhabitants, the goat now qualifies for a tram.",
    headline: "Borough wanders off",
    fallout: "It was found in a ditch near the border, with the bishop still attached.",
  },
  Clause {
    topic: :goats,
    text: "Goats that faint during the anthem, if truly <mood>, count as standing for <number> bars, and may then be propped up for <fine> crowns.",
    miscount: "The goats stayed down for <wrong> bars, and the band has had to invent a verse.",
    headline: "Guard of honor keels over",
    fallout: "The visiting king, wishing to respect local custom, lay down too.",
  },
  Clause {
    topic: :goats,
    text: "Neither nation shall train a goat to pick locks, to read maps, or to stare at the <official> for more than <number> minutes at a time.",
    miscount: "After <wrong> minutes of being stared at, the <official> has confessed to everything.",
    headline: "Spy ring found chewing",
    fallout: "The agents refuse to talk, and have swallowed the codes, the maps and the chair.",
  },
  Clause {
    topic: :goats,
    text: "The nations shall share one scapegoat, who gets <day> off, a pension of <fine> crowns, and the blame for up to <number> scandals a year.",
    miscount: "Allowed <wrong> scandals, the government is working weekends to hit the figure.",
    headline: "Scapegoat resigns",
    fallout: "With nobody to blame, ministers have had to look into what happened. Several fainted.",
  },
  Clause {
    topic: :goats,
    text: "Butting is a form of speech, and so is free, but no goat may make the same point to the <official> more than <number> times in one debate.",
    miscount: "The point was made <wrong> times, and the <official> has conceded it, standing up.",
    headline: "Goat wins debate",
    fallout: "The opposition was moved by the argument, about eleven feet.",
  },
]

const ferry_clauses: List<Clause> = [
  Clause {
    topic: :ferries,
    text: "The ferry shall leave <place> every <day>, not more than <number> minutes late, and shall always blame the great storm of <year>.",
    miscount: "The ferry ran <wrong> minutes late as instructed, and collided with itself coming back.",
    headline: "Ferry leaves on time; panic",
    fallout: "With no lawful excuse, the ferry left punctually. Nobody was aboard, including the crew.",
  },
  Clause {
    topic: :ferries,
    text: "When two ferries meet, the more <mood> boat shall give way, sound its horn <number> times, and apologize in writing on Form <form>.",
    miscount: "A ferry has honked <wrong> times, which in naval code is a proposal of marriage.",
    headline: "Ferries in ninth day of politeness",
    fallout: "Each captain insists that the other go first. Supplies are being dropped by kite.",
  },
  Clause {
    topic: :ferries,
    text: "Passengers may bring <number> hats, one horse, and no more than three opinions, each further opinion being charged at <fine> crowns.",
    miscount: "Customs insists on exactly <wrong> hats a head, and nobody can get under the bridge.",
    headline: "Ferry sunk by opinions",
    fallout: "A party of professors boarded unchecked, and the ferry went down still arguing.",
  },
  Clause {
    topic: :ferries,
    text: "The <official>, if seasick, shall face the coast of neither nation, and shall be issued <number> buckets of the pattern approved in <year>.",
    miscount: "The <official> was issued <wrong> buckets, and has called the estimate hurtful.",
    headline: "Coastline gravely insulted",
    fallout: "The <official> faced the wrong way at the worst moment, during the other side's anthem.",
  },
  Clause {
    topic: :ferries,
    text: "Soup served on the ferry belongs to both nations, but the <number> spoons, having been won fairly in <year>, shall never leave <place>.",
    miscount: "An inspector sent to find <wrong> spoons has had the entire crew turned upside down.",
    headline: "Navy blockades soup",
    fallout: "A frigate now guards the tureen. A line of control has been drawn through the dumpling.",
  },
  Clause {
    topic: :ferries,
    text: "In fog, the captain shall stand on the bridge and shout for <number> seconds, using only the <mood> words listed in Annex <form>.",
    miscount: "The captain shouted for <wrong> seconds, and the fog has filed a complaint.",
    headline: "Captain uses other words",
    fallout: "The words carried for eleven miles. A convent has moved inland.",
  },
  Clause {
    topic: :ferries,
    text: "Any gull in flight above the ferry is a passenger, and owes <number> pence, or <fine> crowns if it should land on the <official>.",
    miscount: "The gulls have been billed <wrong> pence each, and are paying in kind.",
    headline: "Gulls demand cabins",
    fallout: "Four thousand gulls have asserted their rights as passengers, beginning with the buffet.",
  },
  Clause {
    topic: :ferries,
    text: "The left half of the boat shall be painted blue, the right half green, and the <number> inches between them left bare, as in <year>.",
    miscount: "The neutral strip came out <wrong> inches wide, and has applied for a seat at the talks.",
    headline: "Ferry sawn in half",
    fallout: "Each nation has taken its own half home. Neither half got very far.",
  },
  Clause {
    topic: :ferries,
    text: "A return ticket is good for <number> days, but a passenger who comes back a changed man must declare it on Form <form>, and buy another.",
    miscount: "A man kept waiting for <wrong> days has grown as a person, and been fined.",
    headline: "Traveler finds himself, is charged for two",
    fallout: "Passengers are urged to learn nothing abroad. Most were already complying.",
  },
  Clause {
    topic: :ferries,
    text: "In the event of sinking, the band shall play <number> <mood> waltzes, and the passengers, in order of hat, shall be told that this is normal.",
    miscount: "The band is booked for <wrong> waltzes, and the ferry has been asked to sink accordingly.",
    headline: "Band plays on, and on",
    fallout: "Divers report that the tempo has slowed, but that requests are still being taken.",
  },
  Clause {
    topic: :ferries,
    text: "The sandwich on sale since <year> is a listed monument, and may be viewed for <number> pence, but not moved, restored, or eaten by the <official>.",
    miscount: "At <wrong> pence a look, the sandwich has been accused of undermining the cathedral.",
    headline: "Historic sandwich bitten",
    fallout: "Flags are at half mast. The culprit's teeth have been left in place as a warning.",
  },
  Clause {
    topic: :ferries,
    text: "The ferry has no front or back, so that neither nation is ever behind, and any sailor who says otherwise shall peel <number> turnips at <place>.",
    miscount: "A sailor has peeled <wrong> turnips, and still maintains that there's a pointy end.",
    headline: "Ferry arrives sideways",
    fallout: "It was the only position that both governments could accept. The pier was not asked.",
  },
  Clause {
    topic: :ferries,
    text: "A baby born on the ferry belongs to the nearer shore, and no captain, however <mood>, shall circle for over <number> minutes in order to win it.",
    miscount: "The ferry circled for <wrong> minutes, and the baby is a citizen of a buoy.",
    headline: "Twins found to be foreigners",
    fallout: "They were born on either side of halfway, and need a visa to share a bath.",
  },
  Clause {
    topic: :ferries,
    text: "The anchor shall be dropped by one nation, raised by the other, and tied to the ferry with <number> feet of chain, as it was not in <year>.",
    miscount: "The chain is <wrong> feet long, and the sea has been asked to adjust its depth.",
    headline: "Anchor dropped, in full",
    fallout: "Each nation thought that the other had tied it on. The ferry is expected in Portugal.",
  },
  Clause {
    topic: :ferries,
    text: "Persons on the pier may wave for <number> seconds, with one hand, but weeping needs a permit, and running alongside costs <fine> crowns a yard.",
    miscount: "A farewell of <wrong> seconds has been mistaken for semaphore, and the fleet has sailed.",
    headline: "Sweethearts rounded up",
    fallout: "Police seized ninety handkerchiefs, several of them still loaded.",
  },
  Clause {
    topic: :ferries,
    text: "A stowaway who stays hidden for <number> years, and is not <mood> about it, shall be made captain, and the old one given until <day> to hide.",
    miscount: "A man has come out of the funnel after <wrong> years, and been told to check his sums.",
    headline: "Nobody aboard can be found",
    fallout: "The ferry docked apparently empty, though a lifeboat was heard to giggle.",
  },
]

const fishing_clauses: List<Clause> = [
  Clause {
    topic: :fishing,
    text: "Each boat may land <number> <fish> on <day>, provided that the fish are informed of their rights, slowly, under the Charter of <year>.",
    miscount: "The fleet landed <wrong> to a boat, and every one has asked for a lawyer.",
    headline: "Fish win on appeal",
    fallout: "The whole catch has been released without charge, some of it already pickled.",
  },
  Clause {
    topic: :fishing,
    text: "All salmon swimming north belong to <place>, and those that turn around more than <number> times, without cause, shall be fined <fine> crowns.",
    miscount: "A salmon has been arrested on its <wrong>-point turn.",
    headline: "Salmon charged with treason",
    fallout: "Several salmon have been seen swimming backward, and are believed to be double agents.",
  },
  Clause {
    topic: :fishing,
    text: "No angler shall describe a lost fish as longer than <number> inches, except to close friends, or to the <official> on Form <form>.",
    miscount: "Every lost fish now measures <wrong> inches by law, and marine science has resigned.",
    headline: "Fish was this big, claims nation",
    fallout: "The other side says that theirs was bigger. Observers fear an arms race.",
  },
  Clause {
    topic: :fishing,
    text: "The stream at <place> may be fished by both nations, but not with nets, trombones, or any of the <number> puddings banned in <year>.",
    miscount: "The banned list now names <wrong> puddings, and one of them is the national dish.",
    headline: "Trombones mass on the border",
    fallout: "Forty trombonists have entered the water. The fish are surrendering in good order.",
  },
  Clause {
    topic: :fishing,
    text: "Lobsters are neutral, and shall not be recruited, decorated, or taught any of the <number> <mood> songs of the war of <year>.",
    miscount: "The ban covers <wrong> songs, and the lobsters have found one that it doesn't.",
    headline: "Lobster promoted to admiral",
    fallout: "It has already ordered a pincer movement.",
  },
  Clause {
    topic: :fishing,
    text: "A plaice, being flat, shall be taxed as half a fish, and any <number> <fish> in a coat as one <mood> gentleman worth <fine> crowns.",
    miscount: "A coat containing <wrong> fish has been admitted to the Senate.",
    headline: "Treasury flattens fish",
    fallout: "Smugglers are ironing their catch, and the whole port smells of it.",
  },
  Clause {
    topic: :fishing,
    text: "The tide shall come in for both nations equally, and shall not linger at <place> beyond <number> minutes, on pain of <fine> crowns.",
    miscount: "The tide was allowed <wrong> minutes, and has been clamped.",
    headline: "Moon summoned to explain itself",
    fallout: "The sea has been accused of favoritism. It withdrew, but is expected back by six.",
  },
  Clause {
    topic: :fishing,
    text: "Whereas Whales are not fish, they may be treated as islands for <number> days, if they keep still and have Form <form> stamped by the <official>.",
    miscount: "A whale was let for <wrong> days, and nobody told the whale.",
    headline: "New province swims away",
    fallout: "It was last seen heading west with a post office and a small garrison.",
  },
  Clause {
    topic: :fishing,
    text: "An eel that lies across the border shall be measured, with its consent, and divided on paper into <number> provinces, as the worm was in <year>.",
    miscount: "The eel now has <wrong> provinces, and the ones at the back want to go another way.",
    headline: "Border wriggles",
    fallout: "Surveyors have had hold of it twice. One village has changed sides nine times since lunch.",
  },
  Clause {
    topic: :fishing,
    text: "An octopus counts as four anglers, and so must buy four permits, at <number> pence each, and keep its arms where the <official> can see them.",
    miscount: "The octopus paid <wrong> pence, which turned out to be the clerk's.",
    headline: "Octopus breaks arms treaty",
    fallout: "Inspectors were shown six, and are sure that something tapped them on the shoulder.",
  },
  Clause {
    topic: :fishing,
    text: "Any boot, kettle or bicycle caught off <place> is a fish for tax purposes, and if under <number> inches long, must be gently thrown back.",
    miscount: "Under the <wrong>-inch rule, a diver has been landed and thrown back one boot at a time.",
    headline: "Boot stocks near collapse",
    fallout: "Scientists warn that the survivors are all lefts, and cannot form breeding pairs.",
  },
  Clause {
    topic: :fishing,
    text: "A red herring is not evidence, and the <official> shall not follow one for more than <number> miles, however <mood> it may look on a <day>.",
    miscount: "The <official> followed it for <wrong> miles, and has arrested a lighthouse.",
    headline: "Inquiry led astray",
    fallout: "Asked about the missing budget, the minister drew attention to a remarkable fish.",
  },
  Clause {
    topic: :fishing,
    text: "Oysters have the right to remain silent, and no pearl shall be taken from one without a warrant, a receipt, and <number> days of <mood> music.",
    miscount: "After <wrong> days of music an oyster has cracked, and named the mussels.",
    headline: "Oyster refuses to open talks",
    fallout: "Negotiators have tried flattery, patience and lemon.",
  },
  Clause {
    topic: :fishing,
    text: "A school of more than <number> <fish> must appoint a head, teach the war of <year> from both sides, and not be netted during exams.",
    miscount: "Classes of <wrong> have been ruled ideal, by an inspector from the cannery.",
    headline: "Fish fail geography",
    fallout: "The whole class has turned up in a reservoir, and blames the teaching.",
  },
  Clause {
    topic: :fishing,
    text: "The monster of <place>, which does not exist, shall be fed <number> <fish> every <day>, and the noise shall be put down to plumbing.",
    miscount: "It was served <wrong>, and the waiter has ceased to exist as well.",
    headline: "Nonexistent monster eats jetty",
    fallout: "Both governments now deny that there was a jetty.",
  },
  Clause {
    topic: :fishing,
    text: "Worms used as bait are on active service, and are owed <number> days of leave, a <mood> speech, and a medal worth <fine> crowns if they return.",
    miscount: "A worm has taken <wrong> days of leave, half of it in each direction.",
    headline: "Worms turn",
    fallout: "The mutiny began in a can, which officials now regret having opened.",
  },
]
