{"lesson":{"seed":14,"subject":{"kind":"dropped_letter","zone":"start"},"stage":"reviewing","handed_in":[{"desk":{"draft":{"paper":"wide","passages":[{"clause":{"topic":"fishing","text":"An octopus counts as four anglers, and so must buy four permits, at <number> pence each, and keep its arms where the <official> can see them.","miscount":"The octopus paid <wrong> pence, which turned out to be the clerk's.","headline":"Octopus breaks arms treaty","fallout":"Inspectors were shown six, and are sure that something tapped them on the shoulder."},"terms":{"official":"Admiral","place":"Nether Wallop","day":"Thursday","fish":"mackerel","mood":"romantic","number":40,"form":161,"fine":747,"year":1776},"article":{"agreed":["An","octopus","counts","as","four","anglers,","and","so","must","buy","four","permits,","at","40","pence","each,","and","keep","its","arms","where","the","Admiral","can","see","them."],"alterations":[{"place":22,"side":"right","slip":{"dropped_letter":5}}]}}]},"marks":[[]],"allowed_ms":1,"left_ms":1},"run_start":17,"was_tutor_asked":false},{"desk":{"draft":{"paper":"narrow","passages":[{"clause":{"topic":"ferries","text":"A baby born on the ferry belongs to the nearer shore, and no captain, however <mood>, shall circle for over <number> minutes in order to win it.","miscount":"The ferry circled for <wrong> minutes, and the baby is a citizen of a buoy.","headline":"Twins found to be foreigners","fallout":"They were born on either side of halfway, and need a visa to share a bath."},"terms":{"official":"Ambassador","place":"Point Moot","day":"Saturday","fish":"flounders","mood":"suspicious","number":82,"form":369,"fine":853,"year":1754},"article":{"agreed":["A","baby","born","on","the","ferry","belongs","to","the","nearer","shore,","and","no","captain,","however","suspicious,","shall","circle","for","over","82","minutes","in","order","to","win","it."],"alterations":[]}}]},"marks":[[]],"allowed_ms":1,"left_ms":1},"run_start":8,"was_tutor_asked":false},{"desk":{"draft":{"paper":"narrow","passages":[{"clause":{"topic":"fishing","text":"A school of more than <number> <fish> must appoint a head, teach the war of <year> from both sides, and not be netted during exams.","miscount":"Classes of <wrong> have been ruled ideal, by an inspector from the cannery.","headline":"Fish fail geography","fallout":"The whole class has turned up in a reservoir, and blames the teaching."},"terms":{"official":"Postmaster","place":"Much Dithering","day":"Monday","fish":"flounders","mood":"melancholy","number":91,"form":256,"fine":694,"year":1738},"article":{"agreed":["A","school","of","more","than","91","flounders","must","appoint","a","head,","teach","the","war","of","1738","from","both","sides,","and","not","be","netted","during","exams."],"alterations":[{"place":18,"side":"left","slip":{"dropped_letter":2}}]}}]},"marks":[[]],"allowed_ms":1,"left_ms":1},"run_start":14,"was_tutor_asked":false},{"desk":{"draft":{"paper":"narrow","passages":[{"clause":{"topic":"ferries","text":"The left half of the boat shall be painted blue, the right half green, and the <number> inches between them left bare, as in <year>.","miscount":"The neutral strip came out <wrong> inches wide, and has applied for a seat at the talks.","headline":"Ferry sawn in half","fallout":"Each nation has taken its own half home. Neither half got very far."},"terms":{"official":"Treasurer","place":"Much Dithering","day":"Tuesday","fish":"pilchards","mood":"melancholy","number":78,"form":208,"fine":583,"year":1688},"article":{"agreed":["The","left","half","of","the","boat","shall","be","painted","blue,","the","right","half","green,","and","the","78","inches","between","them","left","bare,","as","in","1688."],"alterations":[]}}]},"marks":[[{"side":"right","place":9,"is_repeat":false}]],"allowed_ms":1,"left_ms":1},"run_start":0,"was_tutor_asked":true},{"desk":{"draft":{"paper":"wide","passages":[{"clause":{"topic":"ferries","text":"When two ferries meet, the more <mood> boat shall give way, sound its horn <number> times, and apologize in writing on Form <form>.","miscount":"A ferry has honked <wrong> times, which in naval code is a proposal of marriage.","headline":"Ferries in ninth day of politeness","fallout":"Each captain insists that the other go first. Supplies are being dropped by kite."},"terms":{"official":"Archduke","place":"Soggy Bottom","day":"Tuesday","fish":"haddock","mood":"melancholy","number":59,"form":401,"fine":917,"year":1746},"article":{"agreed":["When","two","ferries","meet,","the","more","melancholy","boat","shall","give","way,","sound","its","horn","59","times,","and","apologize","in","writing","on","Form","401."],"alterations":[{"place":7,"side":"left","slip":{"dropped_letter":1}}]}}]},"marks":[[]],"allowed_ms":1,"left_ms":1},"run_start":4,"was_tutor_asked":false}],"plan":[{"aim":{"kind":"dropped_letter","zone":"start","must_straddle":false},"is_clean":false},{"aim":{"kind":"dropped_letter","zone":"start","must_straddle":false},"is_clean":true},{"aim":{"kind":"dropped_letter","zone":"start","must_straddle":false},"is_clean":false},{"aim":{"kind":"dropped_letter","zone":"start","must_straddle":false},"is_clean":true},{"aim":{"kind":"dropped_letter","zone":"start","must_straddle":false},"is_clean":false},{"aim":{"kind":"dropped_letter","zone":"start","must_straddle":false},"is_clean":false},{"aim":{"kind":"dropped_letter","zone":"start","must_straddle":false},"is_clean":false},{"aim":{"kind":"dropped_letter","zone":"start","must_straddle":false},"is_clean":true},{"aim":{"kind":"dropped_letter","zone":"start","must_straddle":false},"is_clean":false},{"aim":{"kind":"dropped_letter","zone":"start","must_straddle":false},"is_clean":true}],"rng":[11734315334998528664,13936487568742257266,17635880318709096774,17838014132425115058]},"seal":2454023600}