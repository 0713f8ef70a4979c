# One Comma Apart

A proofreading game. The Republic of Upper Bleat and the Grand Duchy of Lower Herring have each
typed up their treaty on goats, ferries and fish. You compare six drafts against the clock.
Whatever you miss comes back as an incident in the evening paper, and the typists remember it.

- **Mark** a word where the copies differ, in either copy, and pick it again to rub the mark out.
  Then send the draft back. If the copies agree, **sign**.
- **Keys:** Tab goes from article to article, the arrows go from word to word, Space marks,
  Ctrl or ⌘ with Enter hands in, and P pauses.
- **Your dossier** charts the kinds of slip that you miss, and where on the line you miss them.
- **Night school** lets you practice on just those, with no clock, and keeps a report card.

It's written in Stet, whose pages are experimental, and has only been tried in Chromium.

    stet run --watch    # serves it at http://127.0.0.1:8080, and needs Node 22.15 or later
    stet prove          # proves the claims
    stet test           # runs the tests, some of them in Chromium
    stet release        # writes the site to site/dist

## The printer divides words

When the next word won't fit on a printed line, Lower Herring's printer divides it if he can. That
goes for summits and night school, on wide paper and narrow, and for the corrected copies. Upper
Bleat's typist never divides a word.

- Only a word of six letters or more is divided, names included. Punctuation doesn't count as a
  letter, and stays with the word's end. A number is never divided, and nor is an article's last word.
- A word is divided once at most, between syllables, as an American dictionary would divide it, with
  at least two letters above and three below.
- The line takes as much of the word as fits, with a hyphen after it, and the rest begins the next
  line. No printed line runs past its margin, hyphen included.
- Where no division fits, the word goes down whole. If the typist began a line with it too, the word
  before it goes down as well, undivided, so that the copies break at different places. A break
  inside a word is never the typist's, so "de- / scribed" may face a line that begins "described".
- **A divided word is still one word.** Picking either half marks both, as one mark, and the tutor
  and the corrections treat both alike. The arrows stop on it once, at its upper half, where a screen
  reader gets it whole.
- **A hyphen doesn't vouch for the spelling.** A word that has lost a letter is divided where the agreed word
  would be, so long as it still has enough letters.
- **A slip in a divided word** is at the end of a line if it's in the upper half, and at the start of
  one if it's in the lower, as a comma always is.
- A draft or an exercise that was saved before the printer divided words keeps the lines that it had.
  The next one is printed the new way.

## A summit outlasts a reload

- Opening the page brings back the unfinished summit, with its title, pace, points and earlier
  results. Once it's closed or abandoned, a reload shows the first screen.
- A draft that was being read comes back in recess, covered, with the same words on the same lines,
  the same marks and the time that it had left. A review comes back as it was.
- Reloading gains nothing: no time, no different draft and no second try. It costs a quarter of a
  second at most, and time away costs nothing. Each alteration that's handed in counts once in the
  points and once in the dossier, and each miss is one incident.
- "Abandon the summit" asks first. Declining returns to the recess.
- **Two tabs:** there's one summit, which every tab shows, and only the tab that was used last can
  have the copies in sight. The others are in recess, and follow what it does. Opening a tab counts
  as using it, and taking over a clock that's running costs a quarter of a second at most.
- A saved summit that can't be read, or can't come back just as it was, is dropped, and the dossier
  and best scores are unharmed. If the browser won't save, the game still plays, but a reload then
  ends the summit.
- If the whole browser is killed, it may forget about a minute of saves, and bring back the summit
  and the dossier as they were then.

## Night school

It's reached from the first screen and the closing screen.

- **The subject** is one of the five kinds or "Any kind", in one of the three positions or
  "Anywhere". Each choice starts on the weak spot that the dossier names, or else is left open.
  What's left open is drawn for each exercise, by the dossier's odds.
- **A lesson** is ten exercises, with no clock. Each is one article in two copies, and no clause
  comes twice. Two to four are clean, and any of the ten may be. Each of the others has exactly one
  alteration, in either copy, which is always of the chosen kind and in the chosen position, on wide
  paper or narrow. In a lesson on doubled words at the end of a line, at least three straddle a line
  break.
- Marking, signing, the keys and judging are as in a summit, though there's nothing for P to pause.
  After each exercise come its corrections, and a miss comes back as an incident.
- **"Ask the tutor"** works once in each exercise. It dims all but a run of eight words of the agreed
  text, the same run in both copies. The run holds the alteration and the word on each side, at a
  place that varies. A clean pair gets a run too, around an alteration that it might have had, so the
  hint never tells whether the copies differ. Marks stay, and dimmed words can still be marked. The
  tutor also says where the run begins and ends.
- **The grade** is out of ten. An exercise with no miss and no false alarm earns one, or a half if
  the tutor was asked. Any other earns nothing. The last screen gives the grade, how each exercise
  went and a remark from the tutor.
- **The report card** keeps the last five grades of each of the 24 subjects, and charts them, oldest
  first, when that subject is picked and when its lesson ends. A grade is recorded once, when the
  tenth exercise is handed in. Feeding the dossier to a goat leaves the card alone.
- **The typists never hear of school.** Nothing done there changes the dossier, a best score or the
  chosen pace.
- **A lesson outlasts a reload** as a summit does, with its marks and its hint, but needs no recess.
  There's one lesson or one summit at a time, which every tab shows, and no reload or second tab
  gains a second try or a free hint. Leaving before the tenth exercise is in asks first, records no
  grade and goes to the first screen. Once the last screen has been reached, a reload shows the first.
  A saved lesson that can't be read is dropped, and the dossier, best scores and card are unharmed.
- **One limit:** the browser has no lock on its storage, so a click in one tab within milliseconds of
  a hand-in in another may put that exercise back. The card still gets just one grade for the lesson.
- As with a draft, an exercise keeps the paper that it was set on, and the next is set for the
  window as it is then.

## Where the brief was open

- "A deletion can be marked from the word on either side" is read generously. A dropped letter, a
  dropped word and a doubled word can be marked on the word or on either neighbor, and a comma on
  the word before or after it. Swapped digits have to be marked on the number.
- Dropped words are a fifth kind of alteration, which the brief doesn't list.
- A position on a line is the third of the line that the word is in, in the copy that has the slip.
  A line's first word is always at its start, and otherwise its last is always at its end. Half of
  a divided word counts as a word there.

## The rules that it keeps

| Rule | Proved | Only tested |
|-|-|-|
| The copies differ by exactly the recorded alterations | An article's copies differ at a word just if an alteration is recorded there, and each slip is, to the letter, the edit that its name says. Alterations can't cancel out, so the whole texts agree just if there are none. | That the copies are no fewer edits apart than were recorded, by a textbook edit distance. That alterations fall in both copies, and all through the text. |
| Some pairs have none | Each draft is dealt with as many alterations as were planned. In a summit that's played out, the first pair of copies differs and some later pair reads alike. | That any draft but the first may be the clean one. |
| Dealing never hangs | Opening a summit and dealing a draft always end. Dealing panics if the draft has no room for an alteration, which is checked on every call. | That every stock clause has room, so that it never does. |
| Line breaks and spacing never count | An article keeps the words of its text, and nothing else. Breaking a copy into lines loses, repeats, moves and changes no word, and each word carries its true place. A divided word's halves spell it, and add only the hyphen. | That the page draws those lines, and that either half takes the word's mark. |
| No line runs past its margin | By the game's table of letter widths, every line fits, hyphen included, unless it's a single word or the rest of one. | That no stock word is too wide for a line, and that the lines fit their sheets in Chromium. |
| A word is divided once at most | A divided word ends one line and begins the next, and is nowhere else. It has six letters or more, with at least two above and three below, so it's never a number. It's never an article's last word, or in the typed copy. | That the printer divides whenever he can, at the last of his dictionary's breaks that fits, in misprints too. That every long word is in that dictionary. Its syllables were written by hand, and haven't been checked against a published one. |
| The copies can't be matched by shape | No printed line but the first begins at the start of a word that begins a typed one, unless the line above it is a single word. | That this exception doesn't arise in the drafts that are dealt. |
| Either copy earns the same credit | Moving any marks to the same place in the other copy changes no figure in the score. | That a click marks the word that was clicked. |
| A deletion can be marked from either side | Each copy's lines have a word on each side of every alteration. Both catch a dropped letter, a dropped word or a doubled word. A comma is caught from the word before or after it, and swapped digits from the number alone. | The same, by clicking on the page. |
| Judging is fair | An alteration is caught just if there's a mark on one of those words or on itself, and is otherwise missed. One mark catches one at most. Every other marked word is one false alarm, and the copies agree on it. Making or rubbing out a mark changes no other. | That the page passes the marks and the time to the desk. |
| The score is right | It counts every alteration once, and a draft's points are exactly as given below. Signing pays just if the copies read alike. | The summit's totals and the posting. That the clock runs for just the time that the copies are in sight, and that nothing counts once it's up. |
| A summit outlasts a reload | What's set aside to be saved is the whole summit, unchanged, except that a running clock is a quarter of a second short. Nothing is set aside once it's over. Whatever text is read, a draft that comes back differs by just its recorded alterations, and each earlier score counts every alteration once. That rests on checks that are made on every read. | That the text reads back as what was saved, and that damaged text is refused. That the page saves at every step, and adds to the dossier once. Two tabs, storage that's full, and asking before abandoning. |
| A best score is kept | Recording a score keeps the higher of it and that pace's best, and changes no other pace's. | That it's recorded when the last draft is in, and saved. |
| Later drafts favor what you overlook | Handing in gives one sighting of each alteration, with its kind, its position and whether it was missed. In a dossier of up to 60, a miss in place of a catch raises the weights of its kind and position, and no others. What's always missed weighs at least twice what never is, and no weight is zero. Kinds and positions are raffled with as many tickets as their weights. | Working out which third of a line a word is in, and which half of a divided word has the slip. That the sightings are saved, that the saved dossier reaches the typists, that they plant what they drew, and that the drafts that are dealt really lean its way. |
| You're told what you overlook | The kind and the position that are named as weak have been missed, and have better odds than the average. If there's any such, the one with the best odds is named. | That the page puts them into words, and says "no weakness" just if the dossier has no miss. |
| Each miss comes back as an incident | There's exactly one incident for each miss, with its article and topic, and none for anything else. | What the stories say, their order, that each of them can happen, and the paper and the strait that show them. |
| An exercise fits its subject | Its copies agree, or differ by exactly one recorded alteration, of the chosen kind and in the chosen position on its paper. That goes for one that's read back from storage too, by checks on every read. Setting one always ends, and panics if no clause has room, which is checked on every call. | Working out which third of a line a word is in. That every subject has room on both papers, so that it never panics. That what's left open follows the dossier's odds, and that alterations fall in both copies. That the page passes on the subject that was picked. |
| A lesson is fair | A finished lesson had ten exercises, no clause twice, and two to four clean pairs. On doubled words at the end of a line, at least three passed the game's check for straddling. | That this check means a word that ends one line and begins the next. That any of the ten may be clean. |
| The tutor's hint gives nothing else away | The run is eight words of the agreed text, and holds the alteration and every word that would catch it. From the same aim and the same luck, a clean pair has the same agreed words and run as an altered one. Asking keeps the marks, asking again gives the same run, and marking never takes the hint back. | That the alteration's place in the run varies, and that clean pairs are aimed as the others are. The dimming, and what the tutor says. |
| The grade is right | An exercise earns one just if it has no miss and no false alarm, a half in its place if the tutor was asked, and otherwise nothing. It's handed in as it lay, and only once. | Adding up the ten, and all that the last screen shows. |
| Each finished lesson puts one grade on the card | Recording a finished lesson adds its grade after that subject's last four, and changes no other subject's. Recording one that's unfinished, or is on the card already, changes nothing. | That the page records it when the tenth exercise is in, saves it and charts it. Reloads, two tabs, storage that's full, and asking before leaving. |
| The typists never hear of school | | That a lesson in each subject leaves the dossier, the bests and the pace as they were. |

The proofs are about the rules in site/src/rules. Apart from those that dealing ends, they're
about calls that return, and don't rule out a panic. They take the random numbers to be fair.

What the page shows is only tested. Those tests play as a person would: they read both copies off
the screen, work out the differences for themselves, and compare the scores, corrections and charts
with that. site/src/referee.tests marks on and around every kind of alteration, in each copy.
site/src/game.tests checks the clock against a stopwatch, with ticks that come on time, late or never.
site/src/old_saves.tests opens summits and lessons that older versions of the game saved.
site/src/rules/typeset.tests compares each clause's printed lines with a slow printer's.

## Other things that you'd notice

- A catch earns 100 points, and rightly signing earns 150. A miss costs 50 and a false alarm 40.
  A draft with no mistakes earns up to 100 more for the time that's left. Several marks on one
  alteration, or on one innocent word, count once.
- When time runs out, your marks are judged as they stand. A clean pair isn't signed for you.
  The review then ignores the pointer for a second, in case a click was on its way to a word.
- There are 48 clauses, sixteen on each topic, and each has its own incidents.
- An article's first and last words are never altered.
- Pausing, or leaving the tab, stops the clock and covers the copies.
- A kind or a position that hasn't come up counts as a quarter missed, so that the typists try
  everything. It can therefore outweigh one that you seldom miss.
- The typists pick a kind and a position by the dossier's odds. If the draft has no room for that
  kind in that position, it goes elsewhere on the line. If it has none anywhere, they pick again,
  and after 100 tries they settle for a comma.
- The browser keeps your last 60 alterations, your pace, your best score at each pace and your
  report card.

## The code

site/src/rules has the rules, with no vars or views. Start at article.stet, then marking.stet and
draft.stet. Night school is in exercise.stet, lesson.stet and report_card.stet. The jokes are in
clauses.stet, puns.stet and incidents.stet. typeset.stet breaks the lines, and division.stet says where
a word may be divided. A new clause's long words go in syllables.stet. site/src/game.stet has the state
and the clock, and saves the summit or the lesson as briefcase.stet packs it. site/src/views has the
screens, each with its style sheet and tests.

Of Stet's parts, it uses the look, icons, dialog, shortcuts, list_keys and data_table. It leaves
diff_view, which lays out a diff of its own, because the corrections have to be on the very lines
that the player read. The dossier is an SVG heat map, and not a data_table, because its meaning is
in its colors and margins. The report card's chart is SVG too, since no part draws charts.
