# Reviews

## 2027-01-09, of 5b99119

I played the released page in Chromium with a script that reads both copies off the screen and finds
the differences for itself: 2,132 summits, and a lesson in each of the 24 subjects, in windows 1280,
780 and 390 wide. It marked either copy, and either half of a divided word. Every catch, miss, grade
and count of incidents agreed with it, every line fitted, and the corrections kept the lines that
were read. Lines also fitted at 320 wide, and with no Times or Courier installed.

I also tried the tutor and the arrows on 300 exercises, double clicks, held keys, shortcuts under
dialogs, reloads, Back, two windows, running out of time, a killed browser, and storage that was
blocked, full or damaged. I read the printer's dictionary and saw no wrong break, but had no
published one to check it against. I tried no other browser, and no screen reader.

### Bugs

**1. The game prints an obscenity, and the newspaper repeats it.**

- **Input:** ordinary play. To see it at once, save
  `briefcase.pack_lesson(Lesson(1288, Subject { kind: :dropped_letter }, :new_wide, Dossier {}))`
  under the key "summit", open the page and sign. Seeds 360 and 828 show it in two other clauses.
- **Right answer:** a misprint that isn't obscene. The game's jokes are all mild, and nothing warns
  a player, or a teacher who hands it to a class, of anything else.
- **What it did:** Lower Herring's copy begins "An octopus cunts as four anglers", and the paper says
  "Nobody knows what “cunts” means, so each side has assumed the worst." The corrections quote it
  too. The same happens to "count as standing" and "having counted the same goat", in either copy.
  It was in 7 of 8,000 first exercises on dropped letters, which is about one such lesson in a
  hundred, and in 2 of the 2,132 summits.

**2. With two windows open, a draft can be judged twice.** It takes timing that a person would
seldom hit, and I saw it only with scripted clicks.

- **Input:** open a summit in two windows. Hand in draft 1 in the one that's being read, and press
  "Resume" in the other 2 ms later.
- **Right answer:** the draft stays judged. README.md says that each alteration counts once in the
  dossier, and allows for such a race only at night school.
- **What it did:** in 3 tries of 5, the draft came back unjudged, with its alterations already in the
  dossier. Handing it in again took the dossier from 2 alterations to 4. At 30 ms, it didn't happen
  in 3 tries.

### For the owner to decide

- **A killed browser loses best scores and grades too.** README.md warns only of the summit and the
  dossier. I finished a summit and a lesson, and killed the browser 2 seconds later. The best score,
  the grade and the dossier were all gone.
- **Full storage loses them as well,** at the next reload. The page does say that it couldn't save.
- **Night school's two-tab limit is as README.md gives it.** The exercise was put back in 12 tries of
  15 with the clicks 2 ms apart, and in none of 18 at 10 ms or more.
- **A phone on its side invites signing too soon.** At 844 by 390, "They agree: sign" is in sight while
  one to three whole articles are below the screen's edge. Upright, it comes after the last article.
- **"Resume" is sometimes ignored** while another window's clock is running: 2 clicks of 40. A second
  click works.
- **In high contrast mode,** the corrected copies don't highlight a missed word. The notes under them
  still name it.
