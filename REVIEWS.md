# Reviews

## 2027-01-09, of 5b99119

I played the released page in Chromium with a script that reads both copies off the screen and finds
the differences for itself: 2,132 summits, and a lesson in each of the 24 subjects, in windows 1280,
780 and 390 wide. It marked either copy, and either half of a divided word. Every catch, miss, grade
and count of incidents agreed with it, every line fitted, and the corrections kept the lines that
were read. Lines also fitted at 320 wide, and with no Times or Courier installed.

I also tried the tutor and the arrows on 300 exercises, double clicks, held keys, shortcuts under
dialogs, reloads, Back, two windows, running out of time, a killed browser, and storage that was
blocked, full or damaged. I read the printer's dictionary and saw no wrong break, but had no
published one to check it against. I tried no other browser, and no screen reader.

### Bugs

**1. The game prints an obscenity, and the newspaper repeats it.**

- **Input:** ordinary play. To see it at once, save
  `briefcase.pack_lesson(Lesson(1288, Subject { kind: :dropped_letter }, :new_wide, Dossier {}))`
  under the key "summit", open the page and sign. Seeds 360 and 828 show it in two other clauses.
- **Right answer:** a misprint that isn't obscene. The game's jokes are all mild, and nothing warns
  a player, or a teacher who hands it to a class, of anything else.
- **What it did:** Lower Herring's copy begins "An octopus cunts as four anglers", and the paper says
  "Nobody knows what “cunts” means, so each side has assumed the worst." The corrections quote it
  too. The same happens to "count as standing" and "having counted the same goat", in either copy.
  It was in 7 of 8,000 first exercises on dropped letters, which is about one such lesson in a
  hundred, and in 2 of the 2,132 summits.

**2. With two windows open, a draft can be judged twice.** It takes timing that a person would
seldom hit, and I saw it only with scripted clicks.

- **Input:** open a summit in two windows. Hand in draft 1 in the one that's being read, and press
  "Resume" in the other 2 ms later.
- **Right answer:** the draft stays judged. README.md says that each alteration counts once in the
  dossier, and allows for such a race only at night school.
- **What it did:** in 3 tries of 5, the draft came back unjudged, with its alterations already in the
  dossier. Handing it in again took the dossier from 2 alterations to 4. At 30 ms, it didn't happen
  in 3 tries.

### For the owner to decide

- **A killed browser loses best scores and grades too.** README.md warns only of the summit and the
  dossier. I finished a summit and a lesson, and killed the browser 2 seconds later. The best score,
  the grade and the dossier were all gone.
- **Full storage loses them as well,** at the next reload. The page does say that it couldn't save.
- **Night school's two-tab limit is as README.md gives it.** The exercise was put back in 12 tries of
  15 with the clicks 2 ms apart, and in none of 18 at 10 ms or more.
- **A phone on its side invites signing too soon.** At 844 by 390, "They agree: sign" is in sight while
  one to three whole articles are below the screen's edge. Upright, it comes after the last article.
- **"Resume" is sometimes ignored** while another window's clock is running: 2 clicks of 40. A second
  click works.
- **In high contrast mode,** the corrected copies don't highlight a missed word. The notes under them
  still name it.

## 2027-01-09, a second review, of 084cb29

The code is as it was, so the two bugs above still stand. I looked where that review didn't, on the
released page in Chromium: 609 taps with an emulated finger, double taps, dark mode, large type,
widths from 280 to 3,840, a processor 20 times slower, 160 summits in one tab, plain HTTP, a
restarted browser and a crashed tab. I tried no real phone, other browser or screen reader.

With `stet eval`, I dealt 4,800 lessons, in every subject on both papers, and none panicked. The
drafts do lean as SPEC.md asks. For a reader with one blind spot, that kind goes from about 20% of
the alterations in the first draft to 52% in the second summit, and that position from 33% to 72%.
I also went through the 1,483 misprints that a dropped letter can make, reading the short ones and
searching the rest, and found no other obscenity.

### Bugs

**1. With a minimum font size set in the browser, lines run off the paper.** It's a setting for
people with poor sight. With 16 or less, every line fitted in windows 1280, 1024 and 390 wide.

- **Input:** set Chromium's minimum font size to 20, as with `--blink-settings=minimumFontSize=20`,
  and open a summit in a window 1024 wide. 24 shows it at 1280 wide, and 18 at 390.
- **Right answer:** every word is on its sheet. TICKET.md and README.md say that no printed line
  runs past its margin, and give no exception.
- **What it did:** in three summits, 108 of 162 printed lines ran past the margin, and 42 of them off
  the sheet, as did 115 of 209 typed lines. The ends of those lines are black on the dark green
  table, where they can hardly be read, and "the end of a line" is one of the places being tested.

**2. On a phone, marking the lower half of a divided word can throw the page half a screen.**

- **Input:** in a touch window of 390 by 700, go to draft 5. Scroll until the lower half of a divided
  word, such as the "ger," of "passen- / ger,", is within 65 pixels of the bottom edge, and tap it.
  Then tap the same spot again, to rub the mark out.
- **Right answer:** the word is marked, the page stays still, and the second tap rubs the mark out.
  README.md says that a divided word is still one word, and a whole word beside it moves nothing.
- **What it did:** the page jumped by 276 to 319 pixels, in 24 tries of 24, with the clock running.
  A second tap within half a second did nothing, so the mark stayed, and was a false alarm if the
  word was innocent. A later one marked another word as well, in 5 tries of 6.

### For the owner to decide

- **A small laptop invites signing too soon,** as a phone on its side does. At 1366 by 650, all the
  text of draft 5's fourth article was below the "They agree: sign" bar, in 4 drafts of 5.
- **A double click on "Carry on" leaves the focus on "They agree: sign",** with no ring to show it.
  Space then signs the new draft, in 3 tries of 3. After a single click, it doesn't.
- **When time runs out, the review ignores the pointer for a second, but not the keys.** Tab, an
  arrow and Space, as for marking a word in the next article, skip the review and start the next
  draft's clock. The corrections can't be seen again.
- **With the browser's default type at 24 pixels, on a phone,** the title is cut off, the beads run
  into the score, and the minutes' Points column is out of sight. The copies themselves get smaller.
