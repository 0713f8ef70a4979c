# One Comma Apart

A proofreading game. The Republic of Upper Bleat and the Grand Duchy of Lower Herring have each
typed up their treaty on goats, ferries and fish. You compare six drafts against the clock.
Whatever you miss comes back as an incident in the evening paper, and the typists remember it.

- **Mark** a word where the copies differ, in either copy, and pick it again to rub the mark out.
  Then send the draft back. If the copies agree, **sign**.
- **Keys:** Tab goes from article to article, the arrows go from word to word, Space marks,
  Ctrl or ⌘ with Enter hands in, and P pauses.
- **Your dossier** charts the kinds of slip that you miss, and where on the line you miss them.

It's written in Stet, whose pages are experimental, and has only been tried in Chromium.

    stet run --watch    # serves it at http://127.0.0.1:8080, and needs Node 22.15 or later
    stet prove          # proves the claims
    stet test           # runs the tests, some of them in Chromium
    stet release        # writes the site to site/dist

## Where the brief was open

- "A deletion can be marked from the word on either side" is read generously. A dropped letter, a
  dropped word and a doubled word can be marked on the word or on either neighbor, and a comma on
  the word before or after it. Swapped digits have to be marked on the number.
- Dropped words are a fifth kind of alteration, which the brief doesn't list.
- A position on a line is the third of the line that the word is in, in the copy that has the slip.

## The rules that it keeps

| Rule | Proved | Only tested |
|-|-|-|
| The copies differ by exactly the recorded alterations | An article's copies differ at a word just if an alteration is recorded there. Alterations can't cancel out, so the whole texts agree just if there are none. | That each slip is what its name says, and that a draft gets as many as were planned. Generated drafts are checked against a textbook edit distance. |
| Some pairs have none | Every summit's plan has a draft with no alterations. | That the plan is followed, and that the first draft isn't clean. |
| Line breaks and spacing never count | Breaking a copy into lines loses, repeats, moves and changes no word. | That the page draws those lines, and that they fit. That no line but the first begins at the same word in both copies. |
| Either copy earns the same credit | Moving any marks to the same place in the other copy leaves an article's review unchanged. | That a click marks the right place, and the adding up of reviews into points. |
| A deletion can be marked from either side | A mark on an alteration, or on either side of a dropped comma, letter or word, catches it and is no false alarm. | The same for the neighbors of a doubled word or an added comma. |
| Judging is fair | Each alteration is either caught or missed. A catch needs a mark on it or beside it, and one mark catches one at most. A false alarm is always a marked word on which the copies agree. | That every other mark is a false alarm, and the exact points. |
| Later drafts favor what you overlook | More misses and fewer catches never give a kind or a position less weight, and no weight is zero. The raffle gives each as many tickets as its weight. | Recording the misses, and that the drafts that are dealt really lean that way. |
| Each miss comes back as an incident | | All of it. |

The proofs are about the rules in site/src/rules, and about calls that return. What the page shows
is only tested. Those tests play as a person would: they read both copies off the screen, work out
the differences for themselves, and compare the scores, corrections and charts with that.

## Other things that you'd notice

- A catch earns 100 points, and rightly signing earns 150. A miss costs 50 and a false alarm 40.
  A draft with no mistakes earns up to 100 more for the time that's left. Several marks on one
  alteration, or on one innocent word, count once.
- When time runs out, your marks are judged as they stand. A clean pair isn't signed for you.
- Pausing, or leaving the tab, stops the clock and covers the copies.
- The typists pick a kind and a position by the dossier's odds. If the draft has no room for that
  kind in that position, it goes elsewhere on the line.
- The browser keeps your last 60 alterations, your pace and your best score at each pace. It
  doesn't keep a summit in progress, so a reload ends it.

## The code

site/src/rules has the rules, with no vars or views. Start at article.stet, then marking.stet and
draft.stet. The jokes are in clauses.stet, puns.stet and incidents.stet. site/src/game.stet has the
state and the clock, and site/src/views has the screens, each with its style sheet and tests.

Of Stet's parts, it uses the look, icons, dialog, shortcuts, list_keys and data_table. It leaves
diff_view, which lays out a diff of its own, because the corrections have to be on the very lines
that the player read. The dossier is an SVG heat map, and not a data_table, because its meaning is
in its colors and margins.
