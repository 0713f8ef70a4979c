# One Comma Apart

This is a proofreading game, which shows you the tiny alterations that slip past you, and gives you
practice on them. The Republic of Upper Bleat and the Grand Duchy of Lower Herring have each typed
up their treaty on goats, ferries and fish. You compare the two copies against the clock. Whatever
you miss comes back as an incident in the evening paper, and the typists remember it.

## How to play

The game is a web page written in Stet. With Stet and Node 22.15 or later, run this in the project's
folder, and open http://127.0.0.1:8080.

    stet run --watch

One game is a **summit**. It has six **drafts**, and each draft is a few **articles** in two copies.
Upper Bleat's copy is typewritten and Lower Herring's is printed. Their lines break at different
places, so you have to read them.

1. Try the sentence on the first screen. Its two copies read:

       At the stroke of noon the goats        At the stroke of noon the goats may eat Your
       may eat, Your Excellency.              Excellency.

   Pick "eat" or "Your" in either copy. The page says "One comma! You have saved His Excellency from
   being eaten."
2. Leave the pace on "Brisk", and press "Open the summit". "Draft 1 of 6" appears, with 1:10 on the
   clock. Its words are different in every summit.
3. **Mark** a word wherever the copies differ, in either copy. Picking it again rubs the mark out.
4. **Hand in** the draft. With one mark, the button says "Send back with 1 mark". With none, it says
   "They agree: sign".
5. Read the **review**, which has your points, the evening paper and the corrected copies. Its stamp
   says "Well spotted" if you marked every difference and nothing else. Then press "Next draft".
6. After the sixth review, press "Close the summit", and see what posting you have earned.

You can also play by keyboard. Tab goes from article to article, the arrows go from word to word,
and Space marks. Ctrl or ⌘ with Enter hands in from anywhere on the page, and P pauses.

## The rules

### Drafts and alterations

- The six drafts have 2, 2, 3, 3, 4 and 4 articles. They're written from 48 clauses, sixteen on each
  topic, and each clause has its own incidents.
- The copies differ by exactly the alterations that the typists made. Line breaks and spacing never
  count. The first pair of a summit always differs, and at least one later pair is **clean**, which
  means that it has no alteration.
- There are five **kinds** of alteration: a changed comma, a doubled word, swapped digits, a dropped
  letter and a dropped word. The last is one more than SPEC.md lists.
- An article's first and last words are never altered.
- No slip makes a word that's barred as rude, though the same word can still lose its other letters.

### Marks and points

- A mark earns the same in either copy. A dropped letter, a dropped word and a doubled word can be
  marked on the word or on either neighbor, which is a generous reading of SPEC.md. A comma can be
  marked on the word before or after it. Swapped digits have to be marked on the number.
- An alteration that's marked in one of those ways is caught, and any other is missed. A mark on any
  other word is a false alarm. Several marks on one alteration, or on one innocent word, count once.
- A catch earns 100 points, and rightly signing earns 150. A miss costs 50 and a false alarm 40.
  A draft with no mistakes earns up to 100 more for the time that's left.
- Each alteration that's handed in counts once in the points and once in the dossier, and each miss
  is one incident.

### The clock

- The **pace** sets the time for each article in a draft: 75 seconds at Leisurely, 35 at Brisk and
  18 at Crisis. The browser keeps your pace, and your best score at each one.
- Pausing, or leaving the tab, calls a **recess**, which stops the clock and covers the copies.
  "Abandon the summit" is offered there, and asks first. Declining returns to the recess.
- When time runs out, your marks are judged as they stand, and a clean pair isn't signed for you.
  The review then ignores the pointer for a second, in case a click was on its way to a word.

### Your dossier

- The **dossier** keeps your last 60 alterations. It charts the kinds that you miss, and where on
  the line you miss them. Feeding it to a goat empties it.
- An alteration's **position** is the third of the line that its word is in, in the copy that has
  the slip. A line's first word is always at its start, and otherwise its last is always at its end.
- The typists pick a kind and a position by the dossier's odds, which favor what you miss. If the
  draft has no room for that kind in that position, it goes elsewhere on the line. If it has none
  anywhere, they pick again, and after 100 tries they settle for a comma.
- A kind or a position that hasn't come up counts as a quarter missed, so that the typists try
  everything. It can therefore outweigh one that you seldom miss.
- A **weak spot** is a kind or a position that you've missed, and that the typists favor more than
  the average. If you have any, the dossier names the one that they favor most, and nothing else.

### Night school

Night school lets you practice on just your weak spots, or on any others. It's reached from the
first screen and from a summit's closing screen.

- The **subject** is one of the five kinds or "Any kind", in one of the three positions or
  "Anywhere". Each choice starts on the weak spot that the dossier names, or else is left open.
  What's left open is drawn for each exercise, by the dossier's odds.
- A **lesson** is ten **exercises**, with no clock. Each is one article in two copies, and no clause
  comes twice. Two to four are clean, and any of the ten may be. Each of the others has exactly one
  alteration, in either copy, which is always of the chosen kind and in the chosen position, on wide
  paper or narrow. In a lesson on doubled words at the end of a line, at least three straddle a line
  break.
- Marking, signing, the keys and judging are as in a summit, though there's nothing for P to pause.
  After each exercise come its corrections, and a miss comes back as an incident.
- "Ask the tutor" works once in each exercise. It dims all but a run of eight words of the agreed
  text, the same run in both copies. The run holds the alteration and the word on each side, at a
  place that varies. A clean pair gets a run too, around an alteration that it might have had, so
  the hint never tells whether the copies differ. Marks stay, and dimmed words can still be marked.
  The tutor also says where the run begins and ends.
- The **grade** is out of ten. An exercise with no miss and no false alarm earns one, or a half if
  the tutor was asked. Any other earns nothing. The last screen gives the grade, how each exercise
  went and a remark from the tutor.
- The **report card** keeps the last five grades of each of the 24 subjects, and charts them, oldest
  first, when that subject is picked and when its lesson ends. A grade is recorded once, when the
  tenth exercise is handed in. Feeding the dossier to a goat leaves the card alone.
- Leaving before the tenth exercise is in asks first, records no grade and goes to the first screen.
- The typists never hear of school. Nothing done there changes the dossier, a best score or the
  chosen pace.

### Paper and divided words

A draft or an exercise is set on **narrow paper** if the window is under 1,000 pixels wide, and
otherwise on **wide paper**, whose lines are longer. It keeps the paper that it was set on, and the
next is set for the window as it is then.

When the next word won't fit on a printed line, Lower Herring's printer divides it if he can. That
goes for summits and night school, on either paper, and for the corrected copies. Upper Bleat's
typist never divides a word.

- Only a word of six letters or more is divided, names included. Punctuation doesn't count as a
  letter, and stays with the word's end. A number is never divided, and nor is an article's last
  word.
- A word is divided once at most, between syllables, as an American dictionary would divide it, with
  at least two letters above and three below.
- The line takes as much of the word as fits, with a hyphen after it, and the rest begins the next
  line. No line runs past its margin, hyphen included.
- Where no division fits, the word goes down whole. If the typist began a line with it too, the word
  before it goes down as well, undivided, so that the copies break at different places. A break
  inside a word is never the typist's, so "de- / scribed" may face a line that begins "described".
- A divided word is still one word. Picking either half marks both, as one mark, and the tutor and
  the corrections treat both alike. The arrows stop on it once, at its upper half, where a screen
  reader gets it whole.
- A hyphen doesn't vouch for the spelling. A word that has lost a letter is divided where the agreed
  word would be, so long as it still has enough letters.
- For positions, each half counts as a word of its line. So a slip in the upper half is at the end
  of a line, and one in the lower half is at the start, as a comma always is.

### The page

- Picking a word by finger or mouse never moves the page, wherever its other half is. The keys bring
  the word that they reach into sight.
- The button that signs or sends back follows the last article. It's never in sight while a line is
  below the window's edge or behind its bar, and it stays in sight where the whole draft fits.
- With a minimum font size of up to 24 set in the browser, the copies are in type of at least that
  size, on the same lines and within their margins. The sheets grow to hold them, so the page may
  scroll sideways.
- A double click on a button that brings up the copies, or any other screen, leaves everything as a
  single click does.

### Reloads and other tabs

- Opening the page brings back an unfinished summit, with its title, pace, points and earlier
  results. A draft that was being read comes back in recess, with the same words on the same lines,
  the same marks and the time that it had left. A review comes back as it was.
- A lesson comes back in the same way, with its marks and its hint, but needs no recess.
- Once a summit is closed or abandoned, or a lesson has reached its last screen, a reload shows the
  first screen.
- There's one summit or one lesson at a time, which every tab shows. Only the tab that was used last
  can have a summit's copies in sight. The others are in recess, and follow what it does. Opening a
  tab counts as using it.
- No reload or second tab gains any time, a different draft, a second try or a free hint. Reloading,
  or taking over a clock that's running, costs a quarter of a second at most. Time away costs
  nothing.
- A saved summit or lesson is dropped if it can't be read, can't come back just as it was, or holds
  a barred word. The dossier, the best scores and the report card are unharmed.
- A draft or an exercise that was saved before the printer divided words keeps the lines that it
  had. In the next one, he divides them as usual.

### Limits

- Stet's pages are experimental, and the game has only been tried in Chromium.
- The browser has no lock on its storage. So if two tabs or windows are used within milliseconds, a
  draft or an exercise that was handed in may be put back, and be judged twice. The report card
  still gets just one grade for the lesson. "Resume" may also need a second click while another
  window's clock runs.
- If the browser won't save, the game still plays, but a reload then ends the summit or the lesson.
- If the whole browser is killed, it may forget about a minute of saves, and bring back the summit
  and the dossier as they were then. That, or full storage, may lose recent best scores and grades
  too.
- A review doesn't ignore the keys when time runs out, so any that are pressed just then can skip
  it.
- Readers differ on what's rude, and only the four words on one plain list in slips.stet are barred.
- The printer's syllables were written by hand, and haven't been checked against a published
  dictionary.
- A minimum font size above 24 isn't provided for, and a large one crowds a phone's top bar. Very
  large default type crowds that bar too, and the minutes on the closing screen.
- High contrast mode doesn't highlight missed words in the corrected copies.

## What's proved, and what's only tested

The proofs are about the rules in site/src/rules, and these gaps apply to all of them:

- **Nothing that the page does is proved.** That it draws what the rules give it, and passes on your
  clicks, your choices and the time, is only tested. So are the clock, saving, reloads and two tabs.
- **Measuring a line is only tested.** The proofs take the game's word for how wide a word is, which
  third of its line it's in, which half of a divided word has the slip, and whether a doubled word
  straddles a line break.
- **The proofs don't rule out a panic,** which stops what the game was doing. They also take the
  random numbers to be fair.

| Subject | This is proved | This is only tested |
|-|-|-|
| Alterations | The copies differ at every word that has a recorded alteration, and at no other. Each alteration is, to the letter, the edit that its name says. Alterations can't cancel out. | Fewer edits couldn't explain the differences. Alterations fall in both copies, and all through the text. |
| Barred words | No alteration makes a word that the game takes to be barred. A save is checked for this on every read. | A word matches the list whatever its capitals and punctuation. No clause has a barred word of its own, and no half of a divided word spells one. Those words can still lose other letters. Stories and corrections quote the misprint that the copy had. |
| Clean pairs | In every finished summit, the first pair of copies differs, and at least one later pair agrees. | Any draft but the first may be the clean one. |
| Dealing | Dealing a draft or an exercise always ends. It panics if there's no room for an alteration, which is checked on every call. | There's always room, in every clause and for every subject, so it never panics. |
| Line breaks | An article is just its words, with no spaces or line breaks. Breaking it into lines loses, repeats, moves and changes no word. A divided word's halves spell it, and add only the hyphen. | Either half takes the word's mark. |
| Margins | Every line fits as the game measures it, unless it's a single word or the rest of one. | The measure counts the hyphen, and no word is too wide for a line. The lines fit their sheets in Chromium, with or without a minimum font size. |
| Divided words | A word is divided once at most, and ends one line and begins the next. It has six letters or more, with at least two above and three below. It's never a number, an article's last word, or in the typed copy. | The printer divides whenever he can, at the last break in his dictionary that fits, in misprints too. Every long word is in that dictionary. |
| The copies' shapes | After the first line, the two copies never begin a line at the same place, unless the printed line above is a single word. A printed line may begin inside the word that begins a typed one. | No printed line in a dealt draft needs that exception. |
| Either copy | Moving any marks to the same place in the other copy changes no figure in the score. | |
| Where to mark | In both copies, every alteration has a word on each side. Each kind is caught from just the words that the rules above give. | |
| Judging | An alteration is caught if one of those words is marked, and is otherwise missed. One mark catches one at most. Any other marked word is one false alarm, and is the same in both copies. Making or rubbing out a mark changes no other. | |
| Points | A draft's score counts each of its alterations once, and its points are exactly as given above. Signing pays when the copies agree, and at no other time. | The summit's totals are right, and so is the posting that they earn. The clock runs only while the copies are in sight, and nothing counts once time is up. |
| Saving a summit | An unfinished summit is handed over for saving unchanged, except that a running clock loses a quarter of a second. A closed one isn't handed over. Every read checks that the copies differ by just their recorded alterations, and that each earlier score counts every alteration once. | The summit comes back, and is as it was. A damaged save is refused. Each draft is added to the dossier once. |
| Best scores | Recording a score keeps the higher of it and that pace's best, and changes no other pace's. | It's recorded when the last draft is in. |
| The typists' odds | Handing in a draft reports each alteration once, with its kind, its position and whether you missed it. The typists draw a kind and a position in proportion to their weights, and no weight is zero. A miss in place of a catch raises the weights of its kind and position, and no others. What you always miss weighs at least twice what you never miss. | Those reports reach the dossier, and the dossier reaches the typists. They make the slip that they drew, so the drafts really do lean that way. |
| Weak spots | If you have any weak spot, the one that the typists favor most is named. Nothing else is. | The wording is right, and "no weakness" is said only when the dossier has no miss. |
| Incidents | A draft or an exercise has exactly one incident for each miss, with the right article and topic, and none for anything else. | The stories say the right things, in order, and each can happen. A lesson's last screen lists them. |
| Exercises | An exercise's copies agree, or differ by exactly one recorded alteration, of the chosen kind and in the chosen position. A saved exercise is checked for this on every read. | What's left open follows the dossier's odds, and alterations fall in both copies. |
| Lessons | A finished lesson had ten exercises, no clause twice, and two to four clean pairs. On doubled words at the end of a line, at least three straddled a line break. | Any of the ten may be clean. A lesson in each subject leaves the dossier, the best scores and the pace as they were. |
| The tutor | The run is eight words of the agreed text, and holds the alteration and every word that would catch it. Given the same kind, position and random numbers, a clean pair gets the same agreed words and the same run as an altered one. Asking keeps your marks, asking again gives the same run, and marking never takes the hint back. | Clean pairs are set around the same kinds and positions as the others, without which the run could give them away. The alteration's place in the run varies. |
| Grades | Each exercise earns just what the rules above give. Handing in keeps its marks and its hint as they were, and handing in again does nothing. | The ten are added up rightly. |
| The report card | Recording a finished lesson adds its grade after that subject's last four, and changes no other subject's. Recording one that's unfinished, or is on the card already, changes nothing. | It's recorded when the tenth exercise is in. |
| The page | | No pick moves the page, by finger or mouse, near each edge and at widths from 280 to 1,365. The button waits for the last line in drafts and exercises, in windows from 240 to 960 high. |

## The code

    stet prove          # proves the claims
    stet test           # runs the tests, some of them in Chromium
    stet test --scripts # runs test/ too, which needs Python 3
    stet release        # writes the site to site/dist

The code is in site/src, where app.stet chooses the screen.

- **rules/** has the rules, with no vars or views. Start at article.stet, then read marking.stet,
  draft.stet and summit.stet. Night school is in exercise.stet, lesson.stet and report_card.stet.
  typeset.stet sets a copy on paper, line_breaks.stet makes its lines, and division.stet says where
  a word may be divided. The jokes are in clauses.stet, puns.stet and incidents.stet, and a new
  clause's long words go in syllables.stet.
- **game/** has the page's state. Start at session.stet, whose `act` makes every change, and saves
  it as rules/briefcase.stet packs it. What the player can do is in summits.stet and lessons.stet,
  and what outlasts them is in records.stet.
- **views/** has the screens, each with its style sheet and tests. The colors and lengths that they
  share are in site/style.css.

The page's tests play as a person would. They read both copies off the screen, work out the
differences for themselves, and compare the scores, corrections and charts with that. Their helpers
are in player.tests, pupil.tests and device.tests. These checks are worth knowing:

- referee.tests marks on and around every kind of alteration, in each copy.
- game/clock.tests checks the clock against a stopwatch, with ticks that come on time, late or
  never.
- old_saves.tests opens what older versions of the game saved.
- rules/typeset.tests compares each clause's printed lines with a slow printer's.
- double_clicks.tests plays from screen to screen by single clicks and by double ones.
- The scripts in test/, at the project's top, do what a page test can't. One plays with minimum font
  sizes from 16 to 24, and the other double-clicks slowly.

Of Stet's parts, the page uses the look, icons, dialog, shortcuts, list_keys and data_table. It
leaves diff_view, which lays out a diff of its own, because the corrections have to be on the very
lines that the player read. The dossier is an SVG heat map, and not a data_table, because its
meaning is in its colors and margins. The report card's chart is SVG too, since no part draws
charts.
