{"summit":{"title":"The Compromise of Great Sulking","pace":"brisk","stage":{"reading":{"draft":{"paper":"new_wide","passages":[{"clause":{"topic":"ferries","text":"A stowaway who stays hidden for <number> years, and is not <mood> about it, shall be made captain, and the old one given until <day> to hide.","miscount":"A man has come out of the funnel after <wrong> years, and been told to check his sums.","headline":"Nobody aboard can be found","fallout":"The ferry docked apparently empty, though a lifeboat was heard to giggle."},"terms":{"official":"Archduke","place":"Cape Dismay","day":"Monday","fish":"pilchards","mood":"dignified","number":45,"form":125,"fine":894,"year":1785},"article":{"agreed":["A","stowaway","who","stays","hidden","for","45","years,","and","is","not","dignified","about","it,","shall","be","made","captain,","and","the","old","one","given","until","Monday","to","hide."],"alterations":[]}},{"clause":{"topic":"fishing","text":"Whereas Whales are not fish, they may be treated as islands for <number> days, if they keep still and have Form <form> stamped by the <official>.","miscount":"A whale was let for <wrong> days, and nobody told the whale.","headline":"New province swims away","fallout":"It was last seen heading west with a post office and a small garrison."},"terms":{"official":"Harbormaster","place":"Port Mutton","day":"Monday","fish":"pilchards","mood":"punctual","number":13,"form":310,"fine":946,"year":1737},"article":{"agreed":["Whereas","Whales","are","not","fish,","they","may","be","treated","as","islands","for","13","days,","if","they","keep","still","and","have","Form","310","stamped","by","the","Harbormaster."],"alterations":[]}},{"clause":{"topic":"goats","text":"Goats that faint during the anthem, if truly <mood>, count as standing for <number> bars, and may then be propped up for <fine> crowns.","miscount":"The goats stayed down for <wrong> bars, and the band has had to invent a verse.","headline":"Guard of honor keels over","fallout":"The visiting king, wishing to respect local custom, lay down too."},"terms":{"official":"Harbormaster","place":"Great Sulking","day":"Wednesday","fish":"mackerel","mood":"sarcastic","number":50,"form":305,"fine":821,"year":1483},"article":{"agreed":["Goats","that","faint","during","the","anthem,","if","truly","sarcastic,","count","as","standing","for","50","bars,","and","may","then","be","propped","up","for","821","crowns."],"alterations":[{"place":17,"side":"left","slip":{"dropped_letter":2}},{"place":10,"side":"right","slip":"doubled_word"}]}}]},"marks":[[],[],[{"side":"right","place":10,"is_repeat":true}]],"allowed_ms":105000,"left_ms":103442}},"verdicts":[{"draft":{"paper":"new_narrow","passages":[{"clause":{"topic":"goats","text":"The <official> shall measure the beard of every <mood> goat on <day>, and any beard over <number> inches is taxed at <fine> crowns.","miscount":"The limit now stands at <wrong> inches, and the whole budget has been combed for errors.","headline":"Archbishop taxed as goat","fallout":"Inspectors now measure every beard that they meet. The Archbishop has been given a bell."},"terms":{"official":"Ambassador","place":"Much Dithering","day":"Tuesday","fish":"mackerel","mood":"romantic","number":72,"form":398,"fine":701,"year":1883},"article":{"agreed":["The","Ambassador","shall","measure","the","beard","of","every","romantic","goat","on","Tuesday,","and","any","beard","over","72","inches","is","taxed","at","701","crowns."],"alterations":[]}},{"clause":{"topic":"ferries","text":"The sandwich on sale since <year> is a listed monument, and may be viewed for <number> pence, but not moved, restored, or eaten by the <official>.","miscount":"At <wrong> pence a look, the sandwich has been accused of undermining the cathedral.","headline":"Historic sandwich bitten","fallout":"Flags are at half mast. The culprit's teeth have been left in place as a warning."},"terms":{"official":"Chancellor","place":"Point Moot","day":"Saturday","fish":"sardines","mood":"romantic","number":92,"form":387,"fine":589,"year":1827},"article":{"agreed":["The","sandwich","on","sale","since","1827","is","a","listed","monument,","and","may","be","viewed","for","92","pence,","but","not","moved,","restored,","or","eaten","by","the","Chancellor."],"alterations":[{"place":18,"side":"right","slip":"doubled_word"}]}}]},"marks":[[],[{"side":"left","place":19,"is_repeat":false}]],"reviews":[{"caught":[],"missed":[],"false_alarms":[]},{"caught":[{"place":18,"side":"right","slip":"doubled_word"}],"missed":[],"false_alarms":[]}],"score":{"ending":"sent_back","caught":1,"missed":0,"false_alarms":0,"percent_left":99}},{"draft":{"paper":"new_narrow","passages":[{"clause":{"topic":"fishing","text":"All salmon swimming north belong to <place>, and those that turn around more than <number> times, without cause, shall be fined <fine> crowns.","miscount":"A salmon has been arrested on its <wrong>-point turn.","headline":"Salmon charged with treason","fallout":"Several salmon have been seen swimming backward, and are believed to be double agents."},"terms":{"official":"Treasurer","place":"Nether Wallop","day":"Monday","fish":"sardines","mood":"punctual","number":25,"form":331,"fine":705,"year":1875},"article":{"agreed":["All","salmon","swimming","north","belong","to","Nether","Wallop,","and","those","that","turn","around","more","than","25","times,","without","cause,","shall","be","fined","705","crowns."],"alterations":[{"place":20,"side":"right","slip":"doubled_word"}]}},{"clause":{"topic":"goats","text":"A goat found on the embassy roof, whether invited or not, enjoys full immunity for <number> hours and a coat worth <fine> crowns.","miscount":"Police waited <wrong> hours with a ladder, which the goat has now also claimed.","headline":"Goat granted asylum","fallout":"The goat now holds the upper floors, and receives the Ambassador by appointment."},"terms":{"official":"Archduke","place":"Little Snoring","day":"Tuesday","fish":"sprats","mood":"melancholy","number":95,"form":153,"fine":739,"year":1668},"article":{"agreed":["A","goat","found","on","the","embassy","roof,","whether","invited","or","not,","enjoys","full","immunity","for","95","hours","and","a","coat","worth","739","crowns."],"alterations":[{"place":21,"side":"right","slip":{"swapped_digits":0}}]}}]},"marks":[[{"side":"right","place":20,"is_repeat":true}],[]],"reviews":[{"caught":[{"place":20,"side":"right","slip":"doubled_word"}],"missed":[],"false_alarms":[]},{"caught":[],"missed":[{"place":21,"side":"right","slip":{"swapped_digits":0}}],"false_alarms":[]}],"score":{"ending":"sent_back","caught":1,"missed":1,"false_alarms":0,"percent_left":99}}],"alteration_counts":[1,2,2,0,2,3],"deck":[{"topic":"goats","text":"The <official> shall measure the beard of every <mood> goat on <day>, and any beard over <number> inches is taxed at <fine> crowns.","miscount":"The limit now stands at <wrong> inches, and the whole budget has been combed for errors.","headline":"Archbishop taxed as goat","fallout":"Inspectors now measure every beard that they meet. The Archbishop has been given a bell."},{"topic":"ferries","text":"The sandwich on sale since <year> is a listed monument, and may be viewed for <number> pence, but not moved, restored, or eaten by the <official>.","miscount":"At <wrong> pence a look, the sandwich has been accused of undermining the cathedral.","headline":"Historic sandwich bitten","fallout":"Flags are at half mast. The culprit's teeth have been left in place as a warning."},{"topic":"fishing","text":"All salmon swimming north belong to <place>, and those that turn around more than <number> times, without cause, shall be fined <fine> crowns.","miscount":"A salmon has been arrested on its <wrong>-point turn.","headline":"Salmon charged with treason","fallout":"Several salmon have been seen swimming backward, and are believed to be double agents."},{"topic":"goats","text":"A goat found on the embassy roof, whether invited or not, enjoys full immunity for <number> hours and a coat worth <fine> crowns.","miscount":"Police waited <wrong> hours with a ladder, which the goat has now also claimed.","headline":"Goat granted asylum","fallout":"The goat now holds the upper floors, and receives the Ambassador by appointment."},{"topic":"ferries","text":"A stowaway who stays hidden for <number> years, and is not <mood> about it, shall be made captain, and the old one given until <day> to hide.","miscount":"A man has come out of the funnel after <wrong> years, and been told to check his sums.","headline":"Nobody aboard can be found","fallout":"The ferry docked apparently empty, though a lifeboat was heard to giggle."},{"topic":"fishing","text":"Whereas Whales are not fish, they may be treated as islands for <number> days, if they keep still and have Form <form> stamped by the <official>.","miscount":"A whale was let for <wrong> days, and nobody told the whale.","headline":"New province swims away","fallout":"It was last seen heading west with a post office and a small garrison."},{"topic":"goats","text":"Goats that faint during the anthem, if truly <mood>, count as standing for <number> bars, and may then be propped up for <fine> crowns.","miscount":"The goats stayed down for <wrong> bars, and the band has had to invent a verse.","headline":"Guard of honor keels over","fallout":"The visiting king, wishing to respect local custom, lay down too."},{"topic":"ferries","text":"Persons on the pier may wave for <number> seconds, with one hand, but weeping needs a permit, and running alongside costs <fine> crowns a yard.","miscount":"A farewell of <wrong> seconds has been mistaken for semaphore, and the fleet has sailed.","headline":"Sweethearts rounded up","fallout":"Police seized ninety handkerchiefs, several of them still loaded."},{"topic":"fishing","text":"A school of more than <number> <fish> must appoint a head, teach the war of <year> from both sides, and not be netted during exams.","miscount":"Classes of <wrong> have been ruled ideal, by an inspector from the cannery.","headline":"Fish fail geography","fallout":"The whole class has turned up in a reservoir, and blames the teaching."},{"topic":"goats","text":"The census of <year> having counted the same goat <number> times, that goat shall rank as a town, and be given a bank, a band and a bishop.","miscount":"At <wrong> inhabitants, the goat now qualifies for a tram.","headline":"Borough wanders off","fallout":"It was found in a ditch near the border, with the bishop still attached."},{"topic":"ferries","text":"In the event of sinking, the band shall play <number> <mood> waltzes, and the passengers, in order of hat, shall be told that this is normal.","miscount":"The band is booked for <wrong> waltzes, and the ferry has been asked to sink accordingly.","headline":"Band plays on, and on","fallout":"Divers report that the tempo has slowed, but that requests are still being taken."},{"topic":"fishing","text":"A plaice, being flat, shall be taxed as half a fish, and any <number> <fish> in a coat as one <mood> gentleman worth <fine> crowns.","miscount":"A coat containing <wrong> fish has been admitted to the Senate.","headline":"Treasury flattens fish","fallout":"Smugglers are ironing their catch, and the whole port smells of it."},{"topic":"goats","text":"At the feast of <place>, the goats shall eat first, the <official> second, and the <number> heroes of <year> only if there is time.","miscount":"Places were laid for <wrong> heroes, and the seating plan is now a matter for the navy.","headline":"<official> served as second course","fallout":"The <official> was garnished before anyone checked, but is said to be comfortable."},{"topic":"ferries","text":"The left half of the boat shall be painted blue, the right half green, and the <number> inches between them left bare, as in <year>.","miscount":"The neutral strip came out <wrong> inches wide, and has applied for a seat at the talks.","headline":"Ferry sawn in half","fallout":"Each nation has taken its own half home. Neither half got very far."},{"topic":"fishing","text":"An octopus counts as four anglers, and so must buy four permits, at <number> pence each, and keep its arms where the <official> can see them.","miscount":"The octopus paid <wrong> pence, which turned out to be the clerk's.","headline":"Octopus breaks arms treaty","fallout":"Inspectors were shown six, and are sure that something tapped them on the shoulder."},{"topic":"goats","text":"Each nation shall send the other <number> wheels of cheese every <day>, in memory of the friends who fell asleep at the Congress of <year>.","miscount":"A delivery of <wrong> wheels has been taken as an insult, and rolled back at speed.","headline":"Cheese declared a weapon","fallout":"The cheese is now delivered by cannon. Both sides agree that it arrives sooner."},{"topic":"ferries","text":"The anchor shall be dropped by one nation, raised by the other, and tied to the ferry with <number> feet of chain, as it was not in <year>.","miscount":"The chain is <wrong> feet long, and the sea has been asked to adjust its depth.","headline":"Anchor dropped, in full","fallout":"Each nation thought that the other had tied it on. The ferry is expected in Portugal."},{"topic":"fishing","text":"Lobsters are neutral, and shall not be recruited, decorated, or taught any of the <number> <mood> songs of the war of <year>.","miscount":"The ban covers <wrong> songs, and the lobsters have found one that it doesn't.","headline":"Lobster promoted to admiral","fallout":"It has already ordered a pincer movement."}],"rng":[15811256609871648992,9847090316676121390,3492235616609180067,5895823592974719393]},"tab":"f14ce6e4-1c76-4c3e-ba21-45130ed5b3c7","seal":1359827825}