{"lesson":{"seed":239,"subject":{"kind":"dropped_letter"},"stage":{"reading":{"desk":{"draft":{"paper":"new_wide","passages":[{"clause":{"topic":"fishing","text":"An octopus counts as four anglers, and so must buy four permits, at <number> pence each, and keep its arms where the <official> can see them.","miscount":"The octopus paid <wrong> pence, which turned out to be the clerk's.","headline":"Octopus breaks arms treaty","fallout":"Inspectors were shown six, and are sure that something tapped them on the shoulder."},"terms":{"official":"Treasurer","place":"Cape Dismay","day":"Thursday","fish":"sardines","mood":"sarcastic","number":33,"form":239,"fine":830,"year":1509},"article":{"agreed":["An","octopus","counts","as","four","anglers,","and","so","must","buy","four","permits,","at","33","pence","each,","and","keep","its","arms","where","the","Treasurer","can","see","them."],"alterations":[{"place":2,"side":"right","slip":{"dropped_letter":4}}]}}]},"marks":[[]],"allowed_ms":1,"left_ms":1},"run_start":1,"was_tutor_asked":false}},"handed_in":[],"plan":[{"aim":{"kind":"dropped_letter","zone":"start","must_straddle":false},"is_clean":false},{"aim":{"kind":"dropped_letter","zone":"end","must_straddle":false},"is_clean":true},{"aim":{"kind":"dropped_letter","zone":"middle","must_straddle":false},"is_clean":false},{"aim":{"kind":"dropped_letter","zone":"end","must_straddle":false},"is_clean":false},{"aim":{"kind":"dropped_letter","zone":"middle","must_straddle":false},"is_clean":false},{"aim":{"kind":"dropped_letter","zone":"start","must_straddle":false},"is_clean":false},{"aim":{"kind":"dropped_letter","zone":"start","must_straddle":false},"is_clean":true},{"aim":{"kind":"dropped_letter","zone":"middle","must_straddle":false},"is_clean":false},{"aim":{"kind":"dropped_letter","zone":"end","must_straddle":false},"is_clean":false},{"aim":{"kind":"dropped_letter","zone":"end","must_straddle":false},"is_clean":false}],"rng":[13295984336297428333,4612842884454540135,8665624295310576993,3949864658104664002]},"seal":2727026755}