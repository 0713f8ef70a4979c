# One Comma Apart

A proofreading game. The Republic of Upper Bleat and the Grand Duchy of Lower Herring have each
typed up their treaty on goats, ferries and fish. You compare six drafts against the clock.
Whatever you miss comes back as an incident in the evening paper, and the typists remember it.

- **Mark** a word where the copies differ, in either copy, and pick it again to rub the mark out.
  Then send the draft back. If the copies agree, **sign**.
- **Keys:** Tab goes from article to article, the arrows go from word to word, Space marks,
  Ctrl or ⌘ with Enter hands in, and P pauses.
- **Your dossier** charts the kinds of slip that you miss, and where on the line you miss them.
- **Night school** lets you practice on just those, with no clock, and keeps a report card.

It's written in Stet, whose pages are experimental, and has only been tried in Chromium.

    stet run --watch    # serves it at http://127.0.0.1:8080, and needs Node 22.15 or later
    stet prove          # proves the claims
    stet test           # runs the tests, some of them in Chromium
    stet test --scripts # runs test/ too, which needs Python 3
    stet release        # writes the site to site/dist

## Reading the copies

- Picking a word by finger or mouse never moves the page, wherever its other half is. The keys bring
  the word that they reach into sight.
- The button that signs or sends back follows the last article. It's never in sight while a line is
  below the window's edge or behind its bar, and it stays in sight where the whole draft fits. Ctrl or
  ⌘ with Enter hands in from anywhere.
- With a minimum font size of up to 24 set in the browser, the copies are in type of at least that
  size, on the same lines and within their margins. The sheets grow to hold them, so the page may
  scroll sideways. A larger minimum isn't provided for.
- A double click on a button that brings up the copies, or any other screen, leaves everything as a
  single click does.

## The printer divides words

When the next word won't fit on a printed line, Lower Herring's printer divides it if he can. That
goes for summits and night school, on wide paper and narrow, and for the corrected copies. Upper
Bleat's typist never divides a word.

- Only a word of six letters or more is divided, names included. Punctuation doesn't count as a
  letter, and stays with the word's end. A number is never divided, and nor is an article's last word.
- A word is divided once at most, between syllables, as an American dictionary would divide it, with
  at least two letters above and three below.
- The line takes as much of the word as fits, with a hyphen after it, and the rest begins the next
  line. No printed line runs past its margin, hyphen included.
- Where no division fits, the word goes down whole. If the typist began a line with it too, the word
  before it goes down as well, undivided, so that the copies break at different places. A break
  inside a word is never the typist's, so "de- / scribed" may face a line that begins "described".
- **A divided word is still one word.** Picking either half marks both, as one mark, and the tutor
  and the corrections treat both alike. The arrows stop on it once, at its upper half, where a screen
  reader gets it whole.
- **A hyphen doesn't vouch for the spelling.** A word that has lost a letter is divided where the agreed word
  would be, so long as it still has enough letters.
- **A slip in a divided word** is at the end of a line if it's in the upper half, and at the start of
  one if it's in the lower, as a comma always is.
- A draft or an exercise that was saved before the printer divided words keeps the lines that it had.
  The next one is printed the new way.

## A summit outlasts a reload

- Opening the page brings back the unfinished summit, with its title, pace, points and earlier
  results. Once it's closed or abandoned, a reload shows the first screen.
- A draft that was being read comes back in recess, covered, with the same words on the same lines,
  the same marks and the time that it had left. A review comes back as it was.
- Reloading gains nothing: no time, no different draft and no second try. It costs a quarter of a
  second at most, and time away costs nothing. Each alteration that's handed in counts once in the
  points and once in the dossier, and each miss is one incident.
- "Abandon the summit" asks first. Declining returns to the recess.
- **Two tabs:** there's one summit, which every tab shows, and only the tab that was used last can
  have the copies in sight. The others are in recess, and follow what it does. Opening a tab counts
  as using it, and taking over a clock that's running costs a quarter of a second at most.
- A saved summit that can't be read, or can't come back just as it was, is dropped, and the dossier
  and best scores are unharmed. If the browser won't save, the game still plays, but a reload then
  ends the summit.
- If the whole browser is killed, it may forget about a minute of saves, and bring back the summit
  and the dossier as they were then. That, or full storage, may lose recent best scores and grades too.
- Two windows that are used within milliseconds may get a draft judged twice, and "Resume" may need a
  second click while another window's clock runs.

## Night school

It's reached from the first screen and the closing screen.

- **The subject** is one of the five kinds or "Any kind", in one of the three positions or
  "Anywhere". Each choice starts on the weak spot that the dossier names, or else is left open.
  What's left open is drawn for each exercise, by the dossier's odds.
- **A lesson** is ten exercises, with no clock. Each is one article in two copies, and no clause
  comes twice. Two to four are clean, and any of the ten may be. Each of the others has exactly one
  alteration, in either copy, which is always of the chosen kind and in the chosen position, on wide
  paper or narrow. In a lesson on doubled words at the end of a line, at least three straddle a line
  break.
- Marking, signing, the keys and judging are as in a summit, though there's nothing for P to pause.
  After each exercise come its corrections, and a miss comes back as an incident.
- **"Ask the tutor"** works once in each exercise. It dims all but a run of eight words of the agreed
  text, the same run in both copies. The run holds the alteration and the word on each side, at a
  place that varies. A clean pair gets a run too, around an alteration that it might have had, so the
  hint never tells whether the copies differ. Marks stay, and dimmed words can still be marked. The
  tutor also says where the run begins and ends.
- **The grade** is out of ten. An exercise with no miss and no false alarm earns one, or a half if
  the tutor was asked. Any other earns nothing. The last screen gives the grade, how each exercise
  went and a remark from the tutor.
- **The report card** keeps the last five grades of each of the 24 subjects, and charts them, oldest
  first, when that subject is picked and when its lesson ends. A grade is recorded once, when the
  tenth exercise is handed in. Feeding the dossier to a goat leaves the card alone.
- **The typists never hear of school.** Nothing done there changes the dossier, a best score or the
  chosen pace.
- **A lesson outlasts a reload** as a summit does, with its marks and its hint, but needs no recess.
  There's one lesson or one summit at a time, which every tab shows, and no reload or second tab
  gains a second try or a free hint. Leaving before the tenth exercise is in asks first, records no
  grade and goes to the first screen. Once the last screen has been reached, a reload shows the first.
  A saved lesson that can't be read is dropped, and the dossier, best scores and card are unharmed.
- **One limit:** the browser has no lock on its storage, so a click in one tab within milliseconds of
  a hand-in in another may put that exercise back. The card still gets just one grade for the lesson.
- As with a draft, an exercise keeps the paper that it was set on, and the next is set for the
  window as it is then.

## Where the brief was open

- "A deletion can be marked from the word on either side" is read generously. A dropped letter, a
  dropped word and a doubled word can be marked on the word or on either neighbor, and a comma on
  the word before or after it. Swapped digits have to be marked on the number.
- Dropped words are a fifth kind of alteration, which the brief doesn't list.
- A position on a line is the third of the line that the word is in, in the copy that has the slip.
  A line's first word is always at its start, and otherwise its last is always at its end. Half of
  a divided word counts as a word there.

## The rules that it keeps

The proofs are about the rules in site/src/rules. These gaps apply to the whole table:

- **Nothing that the page does is proved.** That it draws what the rules give it, and passes on your
  clicks, your choices and the time, is only tested. So are the clock, saving, reloads and two tabs.
  Two tabs that act within milliseconds can still get a draft or an exercise handed in twice.
- **Measuring a line is only tested.** The proofs take the game's word for how wide a word is, which
  third of its line it's in, which half of a divided word has the slip, and whether a doubled word
  straddles a line break.
- **The proofs don't rule out a panic,** which stops what the game was doing. They also take the
  random numbers to be fair.

| Rule | Proved | Only tested |
|-|-|-|
| The copies differ by exactly the recorded alterations | The copies differ at every word that has a recorded alteration, and at no other. Each alteration is, to the letter, the edit that its name says. Alterations can't cancel out. | That fewer edits couldn't explain the differences. That alterations fall in both copies, and all through the text. |
| No copy has a barred word | No alteration makes a word that the game takes to be barred. A save is checked for this on every read. | Matching a word against the list, whatever its capitals and punctuation. That no clause has a barred word of its own, and no half of a divided word spells one. That those words can still lose other letters. That stories and corrections quote the misprint that the copy had. |
| Some pairs have none | In every finished summit, the first pair of copies differs, and at least one later pair agrees. | That any draft but the first may be the clean one. |
| Dealing never hangs | Dealing a draft or an exercise always ends. It panics if there's no room for an alteration, which is checked on every call. | That there's always room, in every clause and for every subject, so that it never panics. |
| Line breaks and spacing never count | An article is just its words, with no spaces or line breaks. Breaking it into lines loses, repeats, moves and changes no word. A divided word's halves spell it, and add only the hyphen. | That either half takes the word's mark. |
| No line runs past its margin | Every line fits as the game measures it, unless it's a single word or the rest of one. | That the measure counts the hyphen, that no word is too wide for a line, and that the lines fit their sheets in Chromium, with or without a minimum font size. |
| A word is divided once at most | A divided word ends one line and begins the next. It has six letters or more, with at least two above and three below. It's never a number, an article's last word, or in the typed copy. | That the printer divides whenever he can, at the last break in his dictionary that fits, in misprints too. That every long word is in that dictionary. Its syllables were written by hand, and haven't been checked against a published one. |
| The copies can't be matched by shape | After the first line, the two copies never begin a line at the same place, unless the printed line above is a single word. A printed line may begin inside the word that begins a typed one. | That no printed line in a dealt draft needs that exception. |
| Either copy earns the same credit | Moving any marks to the same place in the other copy changes no figure in the score. | |
| A deletion can be marked from either side | In both copies, every alteration has a word on each side. Either one catches a dropped letter, a dropped word or a doubled word. A comma is caught from the word before or after it, and swapped digits from the number alone. | |
| Judging is fair | An alteration is caught if it, or one of those words, is marked. Otherwise it's missed. One mark catches one at most. Any other marked word is one false alarm, and is the same in both copies. Making or rubbing out a mark changes no other. | |
| The score is right | A draft's score counts each of its alterations once, and its points are exactly as given below. Signing pays when the copies agree, and at no other time. | The summit's totals, and the posting that they earn. That the clock runs only while the copies are in sight, and that nothing counts once time is up. |
| A summit outlasts a reload | An unfinished summit is handed over for saving unchanged, except that a running clock loses a quarter of a second. A closed one isn't handed over. Every read checks that the copies differ by just their recorded alterations, and that each earlier score counts every alteration once. | That the summit comes back at all, and as it was. That a damaged save is refused. That each draft is added to the dossier once. |
| A best score is kept | Recording a score keeps the higher of it and that pace's best, and changes no other pace's. | That it's recorded when the last draft is in. |
| Later drafts favor what you overlook | Handing in a draft reports each alteration once, with its kind, its position and whether you missed it. The typists draw a kind and a position in proportion to their weights, and no weight is zero. A miss in place of a catch raises the weights of its kind and position, and no others. What you always miss weighs at least twice what you never miss. | That those reports reach the dossier, and the dossier reaches the typists. That they make the slip that they drew, so that the drafts really do lean that way. |
| You're told what you overlook | A weak spot is a kind or a position that you've missed, and that the typists favor more than the average. If you have any, the one that they favor most is named. Nothing else is. | The wording, and that "no weakness" is said only when the dossier has no miss. |
| Each miss comes back as an incident | A draft or an exercise has exactly one incident for each miss, with the right article and topic, and none for anything else. | What the stories say, their order, and that each can happen. The list of them at the end of a lesson. |
| An exercise fits its subject | Its copies agree, or differ by exactly one recorded alteration, of the chosen kind and in the chosen position. A saved exercise is checked for this on every read. | That what's left open follows the dossier's odds, and that alterations fall in both copies. |
| A lesson is fair | A finished lesson had ten exercises, no clause twice, and two to four clean pairs. On doubled words at the end of a line, at least three straddled a line break. | That any of the ten may be clean. |
| The tutor's hint gives nothing else away | The run is eight words of the agreed text, and holds the alteration and every word that would catch it. Given the same kind, position and random numbers, a clean pair gets the same agreed words and the same run as an altered one. Asking keeps your marks, asking again gives the same run, and marking never takes the hint back. | That clean pairs are set around the same kinds and positions as the others, without which the run could give them away. That the alteration's place in the run varies. |
| The grade is right | An exercise with no miss and no false alarm earns one, or a half if the tutor was asked. Any other earns nothing. Handing in keeps its marks and its hint as they were, and handing in again does nothing. | Adding up the ten. |
| Each finished lesson puts one grade on the card | Recording a finished lesson adds its grade after that subject's last four, and changes no other subject's. Recording one that's unfinished, or is on the card already, changes nothing. | That it's recorded when the tenth exercise is in. |
| Picking a word never moves the page | | By finger and mouse, near each edge and at widths from 280 to 1,365. |
| The button waits for the last line | | In drafts and exercises, in windows from 240 to 960 high. |
| The typists never hear of school | | That a lesson in each subject leaves the dossier, the best scores and the pace as they were. |

The page's tests play as a person would: they read both copies off the screen, work out the
differences for themselves, and compare the scores, corrections and charts with that.
site/src/referee.tests marks on and around every kind of alteration, in each copy.
site/src/game/clock.tests checks the clock against a stopwatch, with ticks that come on time, late or never.
site/src/old_saves.tests opens summits and lessons that older versions of the game saved.
site/src/rules/typeset.tests compares each clause's printed lines with a slow printer's.
site/src/double_clicks.tests plays from screen to screen by single clicks and by double ones.
test/minimum_font_size.py plays with minimum font sizes from 16 to 24, which a page test can't set.

## Other things that you'd notice

- A catch earns 100 points, and rightly signing earns 150. A miss costs 50 and a false alarm 40.
  A draft with no mistakes earns up to 100 more for the time that's left. Several marks on one
  alteration, or on one innocent word, count once.
- When time runs out, your marks are judged as they stand. A clean pair isn't signed for you.
  The review then ignores the pointer for a second, in case a click was on its way to a word.
  It doesn't ignore the keys, so any that are pressed as time runs out can skip the review.
- There are 48 clauses, sixteen on each topic, and each has its own incidents.
- An article's first and last words are never altered.
- No slip makes a word that's barred as rude, though the same word can still lose its other letters.
  Readers differ on what's rude, and only the four words on one plain list in slips.stet are barred.
  A saved summit or lesson that already has one is dropped.
- Pausing, or leaving the tab, stops the clock and covers the copies.
- A kind or a position that hasn't come up counts as a quarter missed, so that the typists try
  everything. It can therefore outweigh one that you seldom miss.
- The typists pick a kind and a position by the dossier's odds. If the draft has no room for that
  kind in that position, it goes elsewhere on the line. If it has none anywhere, they pick again,
  and after 100 tries they settle for a comma.
- The browser keeps your last 60 alterations, your pace, your best score at each pace and your
  report card.
- High contrast mode doesn't highlight missed words in the corrected copies.
- Very large default type crowds a phone's top bar and the minutes. A large minimum font size crowds
  that bar too.

## The code

site/src/rules has the rules, with no vars or views. Start at article.stet, then marking.stet and
draft.stet. Night school is in exercise.stet, lesson.stet and report_card.stet. The jokes are in
clauses.stet, puns.stet and incidents.stet. typeset.stet breaks the lines, and division.stet says where
a word may be divided. A new clause's long words go in syllables.stet. site/src/game has the state
and the clock, and saves the summit or the lesson as briefcase.stet packs it. site/src/views has the
screens, each with its style sheet and tests.

Of Stet's parts, it uses the look, icons, dialog, shortcuts, list_keys and data_table. It leaves
diff_view, which lays out a diff of its own, because the corrections have to be on the very lines
that the player read. The dossier is an SVG heat map, and not a data_table, because its meaning is
in its colors and margins. The report card's chart is SVG too, since no part draws charts.
