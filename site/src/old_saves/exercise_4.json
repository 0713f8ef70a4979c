{"lesson":{"seed":2,"subject":{"kind":"dropped_letter","zone":"start"},"stage":{"reading":{"desk":{"draft":{"paper":"narrow","passages":[{"clause":{"topic":"goats","text":"Goats may cross the bridge at <place>, but not in groups of <number>, and never while disguised as the horse described in Annex <form>.","miscount":"Guards watching for groups of <wrong> have waved through an entire invasion.","headline":"Cavalry found to be goats","fallout":"An audit of the Royal Horse Guards has turned up no horses, and a great many long coats."},"terms":{"official":"Chancellor","place":"Much Dithering","day":"Friday","fish":"mackerel","mood":"sarcastic","number":74,"form":388,"fine":836,"year":1625},"article":{"agreed":["Goats","may","cross","the","bridge","at","Much","Dithering,","but","not","in","groups","of","74,","and","never","while","disguised","as","the","horse","described","in","Annex","388."],"alterations":[{"place":17,"side":"left","slip":{"dropped_letter":7}}]}}]},"marks":[[{"side":"right","place":9,"is_repeat":false}]],"allowed_ms":1,"left_ms":1},"run_start":12,"was_tutor_asked":true}},"handed_in":[{"desk":{"draft":{"paper":"wide","passages":[{"clause":{"topic":"goats","text":"Butting is a form of speech, and so is free, but no goat may make the same point to the <official> more than <number> times in one debate.","miscount":"The point was made <wrong> times, and the <official> has conceded it, standing up.","headline":"Goat wins debate","fallout":"The opposition was moved by the argument, about eleven feet."},"terms":{"official":"Postmaster","place":"Port Mutton","day":"Saturday","fish":"pilchards","mood":"melancholy","number":74,"form":312,"fine":907,"year":1491},"article":{"agreed":["Butting","is","a","form","of","speech,","and","so","is","free,","but","no","goat","may","make","the","same","point","to","the","Postmaster","more","than","74","times","in","one","debate."],"alterations":[{"place":3,"side":"right","slip":{"dropped_letter":1}}]}}]},"marks":[[]],"allowed_ms":1,"left_ms":1},"run_start":0,"was_tutor_asked":false},{"desk":{"draft":{"paper":"narrow","passages":[{"clause":{"topic":"goats","text":"No more than <number> goats, however <mood>, shall graze on the coast at <place>, as was agreed in <year> and regretted ever since.","miscount":"Exactly <wrong> goats have been sent to <place>, and they consider the matter closed.","headline":"Goats annex <place>","fallout":"The goats have since eaten the border, and nobody can remember where it was."},"terms":{"official":"Archduke","place":"Nether Wallop","day":"Friday","fish":"haddock","mood":"punctual","number":30,"form":431,"fine":557,"year":1706},"article":{"agreed":["No","more","than","30","goats,","however","punctual,","shall","graze","on","the","coast","at","Nether","Wallop,","as","was","agreed","in","1706","and","regretted","ever","since."],"alterations":[{"place":8,"side":"right","slip":{"dropped_letter":1}}]}}]},"marks":[[]],"allowed_ms":1,"left_ms":1},"run_start":7,"was_tutor_asked":false},{"desk":{"draft":{"paper":"narrow","passages":[{"clause":{"topic":"ferries","text":"The ferry has no front or back, so that neither nation is ever behind, and any sailor who says otherwise shall peel <number> turnips at <place>.","miscount":"A sailor has peeled <wrong> turnips, and still maintains that there's a pointy end.","headline":"Ferry arrives sideways","fallout":"It was the only position that both governments could accept. The pier was not asked."},"terms":{"official":"Postmaster","place":"Nether Wallop","day":"Friday","fish":"flounders","mood":"dignified","number":61,"form":291,"fine":778,"year":1664},"article":{"agreed":["The","ferry","has","no","front","or","back,","so","that","neither","nation","is","ever","behind,","and","any","sailor","who","says","otherwise","shall","peel","61","turnips","at","Nether","Wallop."],"alterations":[]}}]},"marks":[[]],"allowed_ms":1,"left_ms":1},"run_start":6,"was_tutor_asked":false}],"plan":[{"aim":{"kind":"dropped_letter","zone":"start","must_straddle":false},"is_clean":false},{"aim":{"kind":"dropped_letter","zone":"start","must_straddle":false},"is_clean":false},{"aim":{"kind":"dropped_letter","zone":"start","must_straddle":false},"is_clean":true},{"aim":{"kind":"dropped_letter","zone":"start","must_straddle":false},"is_clean":false},{"aim":{"kind":"dropped_letter","zone":"start","must_straddle":false},"is_clean":false},{"aim":{"kind":"dropped_letter","zone":"start","must_straddle":false},"is_clean":true},{"aim":{"kind":"dropped_letter","zone":"start","must_straddle":false},"is_clean":false},{"aim":{"kind":"dropped_letter","zone":"start","must_straddle":false},"is_clean":false},{"aim":{"kind":"dropped_letter","zone":"start","must_straddle":false},"is_clean":false},{"aim":{"kind":"dropped_letter","zone":"start","must_straddle":false},"is_clean":false}],"rng":[15494517447614675440,2159268438736188047,12830979050746726460,11166467176750748081]},"seal":2727694438}