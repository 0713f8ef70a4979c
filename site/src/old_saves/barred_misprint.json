{"lesson":{"seed":1288,"subject":{"kind":"dropped_letter"},"stage":{"reading":{"desk":{"draft":{"paper":"new_wide","passages":[{"clause":{"topic":"fishing","text":"An octopus counts as four anglers, and so must buy four permits, at <number> pence each, and keep its arms where the <official> can see them.","miscount":"The octopus paid <wrong> pence, which turned out to be the clerk's.","headline":"Octopus breaks arms treaty","fallout":"Inspectors were shown six, and are sure that something tapped them on the shoulder."},"terms":{"official":"Harbormaster","place":"Soggy Bottom","day":"Tuesday","fish":"sprats","mood":"romantic","number":26,"form":408,"fine":874,"year":1509},"article":{"agreed":["An","octopus","counts","as","four","anglers,","and","so","must","buy","four","permits,","at","26","pence","each,","and","keep","its","arms","where","the","Harbormaster","can","see","them."],"alterations":[{"place":2,"side":"right","slip":{"dropped_letter":1}}]}}]},"marks":[[]],"allowed_ms":1,"left_ms":1},"run_start":1,"was_tutor_asked":false}},"handed_in":[],"plan":[{"aim":{"kind":"dropped_letter","zone":"start","must_straddle":false},"is_clean":false},{"aim":{"kind":"dropped_letter","zone":"end","must_straddle":false},"is_clean":true},{"aim":{"kind":"dropped_letter","zone":"end","must_straddle":false},"is_clean":false},{"aim":{"kind":"dropped_letter","zone":"start","must_straddle":false},"is_clean":true},{"aim":{"kind":"dropped_letter","zone":"middle","must_straddle":false},"is_clean":false},{"aim":{"kind":"dropped_letter","zone":"end","must_straddle":false},"is_clean":true},{"aim":{"kind":"dropped_letter","zone":"end","must_straddle":false},"is_clean":false},{"aim":{"kind":"dropped_letter","zone":"start","must_straddle":false},"is_clean":false},{"aim":{"kind":"dropped_letter","zone":"end","must_straddle":false},"is_clean":true},{"aim":{"kind":"dropped_letter","zone":"middle","must_straddle":false},"is_clean":false}],"rng":[2604304694991712726,7502295580981894682,17697429792259473885,1833819091491095937]},"seal":2512989295}