{"sightings":[{"kind":"doubled_word","zone":"middle","was_missed":false},{"kind":"swapped_digits","zone":"end","was_missed":false},{"kind":"comma","zone":"start","was_missed":false},{"kind":"doubled_word","zone":"middle","was_missed":false},{"kind":"dropped_letter","zone":"end","was_missed":false},{"kind":"swapped_digits","zone":"middle","was_missed":false},{"kind":"dropped_letter","zone":"end","was_missed":false},{"kind":"comma","zone":"end","was_missed":false},{"kind":"comma","zone":"end","was_missed":false}]}