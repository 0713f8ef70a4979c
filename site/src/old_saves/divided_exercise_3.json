{"lesson":{"seed":3221426252971465,"subject":{"kind":"dropped_letter"},"stage":{"reading":{"desk":{"draft":{"paper":"new_narrow","passages":[{"clause":{"topic":"ferries","text":"Soup served on the ferry belongs to both nations, but the <number> spoons, having been won fairly in <year>, shall never leave <place>.","miscount":"An inspector sent to find <wrong> spoons has had the entire crew turned upside down.","headline":"Navy blockades soup","fallout":"A frigate now guards the tureen. A line of control has been drawn through the dumpling."},"terms":{"official":"Postmaster","place":"Point Moot","day":"Thursday","fish":"haddock","mood":"sarcastic","number":22,"form":285,"fine":688,"year":1771},"article":{"agreed":["Soup","served","on","the","ferry","belongs","to","both","nations,","but","the","22","spoons,","having","been","won","fairly","in","1771,","shall","never","leave","Point","Moot."],"alterations":[{"place":13,"side":"left","slip":{"dropped_letter":3}}]}}]},"marks":[[{"side":"right","place":13,"is_repeat":false}]],"allowed_ms":1,"left_ms":1},"run_start":9,"was_tutor_asked":true}},"handed_in":[{"desk":{"draft":{"paper":"new_wide","passages":[{"clause":{"topic":"fishing","text":"Each boat may land <number> <fish> on <day>, provided that the fish are informed of their rights, slowly, under the Charter of <year>.","miscount":"The fleet landed <wrong> to a boat, and every one has asked for a lawyer.","headline":"Fish win on appeal","fallout":"The whole catch has been released without charge, some of it already pickled."},"terms":{"official":"Postmaster","place":"Port Mutton","day":"Wednesday","fish":"flounders","mood":"dignified","number":49,"form":189,"fine":738,"year":1614},"article":{"agreed":["Each","boat","may","land","49","flounders","on","Wednesday,","provided","that","the","fish","are","informed","of","their","rights,","slowly,","under","the","Charter","of","1614."],"alterations":[{"place":8,"side":"left","slip":{"dropped_letter":2}}]}}]},"marks":[[{"side":"left","place":8,"is_repeat":false}]],"allowed_ms":1,"left_ms":1},"run_start":2,"was_tutor_asked":false},{"desk":{"draft":{"paper":"new_wide","passages":[{"clause":{"topic":"fishing","text":"The stream at <place> may be fished by both nations, but not with nets, trombones, or any of the <number> puddings banned in <year>.","miscount":"The banned list now names <wrong> puddings, and one of them is the national dish.","headline":"Trombones mass on the border","fallout":"Forty trombonists have entered the water. The fish are surrendering in good order."},"terms":{"official":"Postmaster","place":"Soggy Bottom","day":"Monday","fish":"pilchards","mood":"romantic","number":26,"form":346,"fine":540,"year":1667},"article":{"agreed":["The","stream","at","Soggy","Bottom","may","be","fished","by","both","nations,","but","not","with","nets,","trombones,","or","any","of","the","26","puddings","banned","in","1667."],"alterations":[{"place":15,"side":"right","slip":{"dropped_letter":2}}]}}]},"marks":[[]],"allowed_ms":1,"left_ms":1},"run_start":10,"was_tutor_asked":false}],"plan":[{"aim":{"kind":"dropped_letter","zone":"middle","must_straddle":false},"is_clean":false},{"aim":{"kind":"dropped_letter","zone":"middle","must_straddle":false},"is_clean":false},{"aim":{"kind":"dropped_letter","zone":"middle","must_straddle":false},"is_clean":false},{"aim":{"kind":"dropped_letter","zone":"start","must_straddle":false},"is_clean":true},{"aim":{"kind":"dropped_letter","zone":"end","must_straddle":false},"is_clean":true},{"aim":{"kind":"dropped_letter","zone":"start","must_straddle":false},"is_clean":false},{"aim":{"kind":"dropped_letter","zone":"middle","must_straddle":false},"is_clean":false},{"aim":{"kind":"dropped_letter","zone":"middle","must_straddle":false},"is_clean":false},{"aim":{"kind":"dropped_letter","zone":"middle","must_straddle":false},"is_clean":true},{"aim":{"kind":"dropped_letter","zone":"middle","must_straddle":false},"is_clean":false}],"rng":[1506951294518794135,9140864056059796062,4233924094619697881,3462143536299193985]},"seal":1732565533}