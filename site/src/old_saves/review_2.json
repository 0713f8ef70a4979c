{"summit":{"title":"The Compromise of Port Mutton","pace":"brisk","stage":"reviewing","verdicts":[{"draft":{"paper":"wide","passages":[{"clause":{"topic":"goats","text":"All bleating is forbidden within <number> yards of the border, except by <mood> goats, or by ministers who have first paid <fine> crowns.","miscount":"The quiet zone has been redrawn at <wrong> yards, straight through the opera house.","headline":"Parliament silenced","fallout":"Officers unable to tell the difference have closed Parliament. Productivity has doubled."},"terms":{"official":"Chancellor","place":"Point Moot","day":"Saturday","fish":"sprats","mood":"romantic","number":30,"form":328,"fine":596,"year":1736},"article":{"agreed":["All","bleating","is","forbidden","within","30","yards","of","the","border,","except","by","romantic","goats,","or","by","ministers","who","have","first","paid","596","crowns."],"alterations":[]}},{"clause":{"topic":"ferries","text":"In fog, the captain shall stand on the bridge and shout for <number> seconds, using only the <mood> words listed in Annex <form>.","miscount":"The captain shouted for <wrong> seconds, and the fog has filed a complaint.","headline":"Captain uses other words","fallout":"The words carried for eleven miles. A convent has moved inland."},"terms":{"official":"Admiral","place":"Point Moot","day":"Friday","fish":"flounders","mood":"punctual","number":66,"form":437,"fine":640,"year":1883},"article":{"agreed":["In","fog,","the","captain","shall","stand","on","the","bridge","and","shout","for","66","seconds,","using","only","the","punctual","words","listed","in","Annex","437."],"alterations":[{"place":8,"side":"right","slip":{"dropped_letter":4}}]}}]},"marks":[[],[]],"reviews":[{"caught":[],"missed":[],"false_alarms":[]},{"caught":[],"missed":[{"place":8,"side":"right","slip":{"dropped_letter":4}}],"false_alarms":[]}],"score":{"ending":"signed","caught":0,"missed":1,"false_alarms":0,"percent_left":100}},{"draft":{"paper":"wide","passages":[{"clause":{"topic":"fishing","text":"All salmon swimming north belong to <place>, and those that turn around more than <number> times, without cause, shall be fined <fine> crowns.","miscount":"A salmon has been arrested on its <wrong>-point turn.","headline":"Salmon charged with treason","fallout":"Several salmon have been seen swimming backward, and are believed to be double agents."},"terms":{"official":"Archduke","place":"Soggy Bottom","day":"Thursday","fish":"mackerel","mood":"dignified","number":35,"form":366,"fine":712,"year":1473},"article":{"agreed":["All","salmon","swimming","north","belong","to","Soggy","Bottom,","and","those","that","turn","around","more","than","35","times,","without","cause,","shall","be","fined","712","crowns."],"alterations":[]}},{"clause":{"topic":"goats","text":"At the feast of <place>, the goats shall eat first, the <official> second, and the <number> heroes of <year> only if there is time.","miscount":"Places were laid for <wrong> heroes, and the seating plan is now a matter for the navy.","headline":"<official> served as second course","fallout":"The <official> was garnished before anyone checked, but is said to be comfortable."},"terms":{"official":"Admiral","place":"Nether Wallop","day":"Monday","fish":"flounders","mood":"suspicious","number":92,"form":273,"fine":514,"year":1564},"article":{"agreed":["At","the","feast","of","Nether","Wallop,","the","goats","shall","eat","first,","the","Admiral","second,","and","the","92","heroes","of","1564","only","if","there","is","time."],"alterations":[]}}]},"marks":[[],[]],"reviews":[{"caught":[],"missed":[],"false_alarms":[]},{"caught":[],"missed":[],"false_alarms":[]}],"score":{"ending":"signed","caught":0,"missed":0,"false_alarms":0,"percent_left":100}}],"alteration_counts":[1,0,1,0,4,4],"deck":[{"topic":"goats","text":"All bleating is forbidden within <number> yards of the border, except by <mood> goats, or by ministers who have first paid <fine> crowns.","miscount":"The quiet zone has been redrawn at <wrong> yards, straight through the opera house.","headline":"Parliament silenced","fallout":"Officers unable to tell the difference have closed Parliament. Productivity has doubled."},{"topic":"ferries","text":"In fog, the captain shall stand on the bridge and shout for <number> seconds, using only the <mood> words listed in Annex <form>.","miscount":"The captain shouted for <wrong> seconds, and the fog has filed a complaint.","headline":"Captain uses other words","fallout":"The words carried for eleven miles. A convent has moved inland."},{"topic":"fishing","text":"All salmon swimming north belong to <place>, and those that turn around more than <number> times, without cause, shall be fined <fine> crowns.","miscount":"A salmon has been arrested on its <wrong>-point turn.","headline":"Salmon charged with treason","fallout":"Several salmon have been seen swimming backward, and are believed to be double agents."},{"topic":"goats","text":"At the feast of <place>, the goats shall eat first, the <official> second, and the <number> heroes of <year> only if there is time.","miscount":"Places were laid for <wrong> heroes, and the seating plan is now a matter for the navy.","headline":"<official> served as second course","fallout":"The <official> was garnished before anyone checked, but is said to be comfortable."},{"topic":"ferries","text":"Any gull in flight above the ferry is a passenger, and owes <number> pence, or <fine> crowns if it should land on the <official>.","miscount":"The gulls have been billed <wrong> pence each, and are paying in kind.","headline":"Gulls demand cabins","fallout":"Four thousand gulls have asserted their rights as passengers, beginning with the buffet."},{"topic":"fishing","text":"Each boat may land <number> <fish> on <day>, provided that the fish are informed of their rights, slowly, under the Charter of <year>.","miscount":"The fleet landed <wrong> to a boat, and every one has asked for a lawyer.","headline":"Fish win on appeal","fallout":"The whole catch has been released without charge, some of it already pickled."},{"topic":"goats","text":"No more than <number> goats, however <mood>, shall graze on the coast at <place>, as was agreed in <year> and regretted ever since.","miscount":"Exactly <wrong> goats have been sent to <place>, and they consider the matter closed.","headline":"Goats annex <place>","fallout":"The goats have since eaten the border, and nobody can remember where it was."},{"topic":"ferries","text":"The left half of the boat shall be painted blue, the right half green, and the <number> inches between them left bare, as in <year>.","miscount":"The neutral strip came out <wrong> inches wide, and has applied for a seat at the talks.","headline":"Ferry sawn in half","fallout":"Each nation has taken its own half home. Neither half got very far."},{"topic":"fishing","text":"Whereas Whales are not fish, they may be treated as islands for <number> days, if they keep still and have Form <form> stamped by the <official>.","miscount":"A whale was let for <wrong> days, and nobody told the whale.","headline":"New province swims away","fallout":"It was last seen heading west with a post office and a small garrison."},{"topic":"goats","text":"A goat found on the embassy roof, whether invited or not, enjoys full immunity for <number> hours and a coat worth <fine> crowns.","miscount":"Police waited <wrong> hours with a ladder, which the goat has now also claimed.","headline":"Goat granted asylum","fallout":"The goat now holds the upper floors, and receives the Ambassador by appointment."},{"topic":"ferries","text":"Passengers may bring <number> hats, one horse, and no more than three opinions, each further opinion being charged at <fine> crowns.","miscount":"Customs insists on exactly <wrong> hats a head, and nobody can get under the bridge.","headline":"Ferry sunk by opinions","fallout":"A party of professors boarded unchecked, and the ferry went down still arguing."},{"topic":"fishing","text":"The stream at <place> may be fished by both nations, but not with nets, trombones, or any of the <number> puddings banned in <year>.","miscount":"The banned list now names <wrong> puddings, and one of them is the national dish.","headline":"Trombones mass on the border","fallout":"Forty trombonists have entered the water. The fish are surrendering in good order."},{"topic":"goats","text":"Any goat that eats a passport, in whole or in part, becomes a citizen for <number> days and must not be asked to complete Form <form>.","miscount":"A goat has served <wrong> days as a citizen, and timed them to include the election.","headline":"Goat elected mayor","fallout":"A goat that ate nine passports has voted nine times, and won by eight."},{"topic":"ferries","text":"Soup served on the ferry belongs to both nations, but the <number> spoons, having been won fairly in <year>, shall never leave <place>.","miscount":"An inspector sent to find <wrong> spoons has had the entire crew turned upside down.","headline":"Navy blockades soup","fallout":"A frigate now guards the tureen. A line of control has been drawn through the dumpling."},{"topic":"fishing","text":"No angler shall describe a lost fish as longer than <number> inches, except to close friends, or to the <official> on Form <form>.","miscount":"Every lost fish now measures <wrong> inches by law, and marine science has resigned.","headline":"Fish was this big, claims nation","fallout":"The other side says that theirs was bigger. Observers fear an arms race."},{"topic":"goats","text":"Each nation shall send the other <number> wheels of cheese every <day>, in memory of the friends who fell asleep at the Congress of <year>.","miscount":"A delivery of <wrong> wheels has been taken as an insult, and rolled back at speed.","headline":"Cheese declared a weapon","fallout":"The cheese is now delivered by cannon. Both sides agree that it arrives sooner."},{"topic":"ferries","text":"The ferry shall leave <place> every <day>, not more than <number> minutes late, and shall always blame the great storm of <year>.","miscount":"The ferry ran <wrong> minutes late as instructed, and collided with itself coming back.","headline":"Ferry leaves on time; panic","fallout":"With no lawful excuse, the ferry left punctually. Nobody was aboard, including the crew."},{"topic":"fishing","text":"The tide shall come in for both nations equally, and shall not linger at <place> beyond <number> minutes, on pain of <fine> crowns.","miscount":"The tide was allowed <wrong> minutes, and has been clamped.","headline":"Moon summoned to explain itself","fallout":"The sea has been accused of favoritism. It withdrew, but is expected back by six."},{"topic":"goats","text":"Goats may cross the bridge at <place>, but not in groups of <number>, and never while disguised as the horse described in Annex <form>.","miscount":"Guards watching for groups of <wrong> have waved through an entire invasion.","headline":"Cavalry found to be goats","fallout":"An audit of the Royal Horse Guards has turned up no horses, and a great many long coats."},{"topic":"ferries","text":"The <official>, if seasick, shall face the coast of neither nation, and shall be issued <number> buckets of the pattern approved in <year>.","miscount":"The <official> was issued <wrong> buckets, and has called the estimate hurtful.","headline":"Coastline gravely insulted","fallout":"The <official> faced the wrong way at the worst moment, during the other side's anthem."},{"topic":"fishing","text":"A plaice, being flat, shall be taxed as half a fish, and any <number> <fish> in a coat as one <mood> gentleman worth <fine> crowns.","miscount":"A coat containing <wrong> fish has been admitted to the Senate.","headline":"Treasury flattens fish","fallout":"Smugglers are ironing their catch, and the whole port smells of it."},{"topic":"goats","text":"The <official> shall measure the beard of every <mood> goat on <day>, and any beard over <number> inches is taxed at <fine> crowns.","miscount":"The limit now stands at <wrong> inches, and the whole budget has been combed for errors.","headline":"Archbishop taxed as goat","fallout":"Inspectors now measure every beard that they meet. The Archbishop has been given a bell."},{"topic":"ferries","text":"When two ferries meet, the more <mood> boat shall give way, sound its horn <number> times, and apologize in writing on Form <form>.","miscount":"A ferry has honked <wrong> times, which in naval code is a proposal of marriage.","headline":"Ferries in ninth day of politeness","fallout":"Each captain insists that the other go first. Supplies are being dropped by kite."},{"topic":"fishing","text":"Lobsters are neutral, and shall not be recruited, decorated, or taught any of the <number> <mood> songs of the war of <year>.","miscount":"The ban covers <wrong> songs, and the lobsters have found one that it doesn't.","headline":"Lobster promoted to admiral","fallout":"It has already ordered a pincer movement."}],"rng":[11623092622297693778,10560448136250629844,13392475008868498498,6876494530136315333]},"tab":"a tab","seal":2879099704}