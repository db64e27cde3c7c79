# Lake All, No Facilities

This is a word game for the browser. You pinch words out of a winding river of enamel tiles, and each drifts off as an oxbow lake while the banks close up behind it. SHALLOW loses ALL and flows on as SHOW. The aim is to drain the river to one short word. A surveyor puts up the signs.

It's written in Stet, whose pages are experimental, and it has been tried only in Chromium. **Before the site is published, the terms of its vocabulary must be checked** (see [Words](#words)).

## Run it

You need Stet, and Node 22.15 or later. In this folder, run:

    stet run --watch

Then open <http://127.0.0.1:8080/?river=shallow>. This is The Shallow, which reads CREMUDEDASHALLOWLM. Pinch these four words in turn, by dragging from the first letter of each to its last.

| Pinch | The river is then | The surveyor says |
|-|-|-|
| ALL | CREMUDEDASHOWLM | Lake All. Smaller than expected. |
| SHOW | CREMUDEDALM | Lake Show. Nothing to see. |
| MUD | CREEDALM | Lake Mud. As advertised. |
| REED | CALM | River Calm. Straight. I have seen worse. |

The river is finished, and "Next river" opens another.

`stet prove` checks the proofs, and `stet test --scripts` runs the tests, which need Chromium. `stet release` writes the site to site/dist.

## The rules

### Pinching

- Drag from one end of a word to the other, tap each end, or squeeze the ends with two fingers. By keyboard, follow the river with the arrows and press Enter on each end. Holding Space or Enter does no more than pressing it.
- Any word in the vocabulary is accepted, even a ruinous one. Words have 3 to 8 letters and read downstream. Letters never change order or vanish, and what you hold always lies within the river.
- A river is finished when it's any word of 3 to 5 letters, and every river can be finished with everyday words. Pinching the whole river, even a finished one, leaves it dry, which isn't a finish.
- Once one end is chosen, a press that's lifted on its own tile chooses the other, even after a tremble, a stray onto the plain, or the river moving under it. A press that goes on to another tile is a new drag, and one that's lifted on the plain lets go.

### Going back

- Choose any lake to let it back in. Lakes that were later pinched around it go too, so ALL brings back SHOW, and the surveyor first warns of just those. Later lakes may move or change glaze.
- Undo lets in the newest lake and no more. It doesn't bring back lakes that were let in.
- "Start over" lets every lake in, and asks first. While a river stands finished with a mouth missing, that button is "Find another". It asks only if a lake has been chosen or let in since the last pinch, or since the river was opened. So pressing again where Undo was never loses more than one lake unasked.

### Endings and hints

- A *mouth* is an everyday word that a river can be finished as, using only everyday words. It counts even if you reached it by rarer ones. Any other ending is a *backwater*.
- Whenever a river stands finished, its word is recorded as an ending, once, in the order found. Play records nothing else, and never loses one. Any finish earns the stamp "Surveyed", and the report lists the endings.
- Only a river with several mouths shows a count, which leaves none out and lists the endings when it's chosen. Finding them all earns "Exhausted". On such a river the surveyor calls an ending new, but only at the move that found it, and not after a reload or in another tab.
- "Hint" flags where a useful word begins, and a second press names it. If the river is ruined, it names a lake to let in. Hints are true, and following them from any position finishes the river. Once a river has an ending, they lead only to a missing mouth, for as long as there is one.

### Rivers and links

- The Atlas has twelve named rivers, one for each day, uncharted ones in three lengths, and deltas. A delta has 20 to 28 letters and three to six mouths, at least three of which can be reached with everyday words without pinching its first tile.
- The address names the open river, and always opens the same letters. One that names no river opens the river from the last visit. A finished river's report can be copied with its link.
- "Share" copies a link with your lakes whenever the river has one and isn't finished. Its note replaces a hint or a chosen lake, and lets go of any tiles. The link gives each lake's first and last places in the untouched river, counted from 1 and oldest first, as in `?river=shallow&lakes=4-6,2-8`. It opens just those lakes, in that order, and carries no endings or stamps. The address then becomes the river's usual one, with no other parameters.
- No link gives a position that play couldn't reach. Its lakes are made in order, stopping before the first that can't be read or pinched, and any that would leave the river finished are left out from the end. The surveyor then says that it couldn't all be followed. A link may open a dry river, which Undo may then finish. An empty `lakes=` is ignored, and so are the lakes of a link that names no river.
- No link changes your own lakes unless you agree. If the lakes that can be followed differ from yours, even in order, you're asked which to keep. Anything but choosing the link's keeps yours, and the surveyor then says nothing of it. If you have no lakes, or none of the link's can be followed, nothing is asked. Your endings and stamps stay in every case.

### Saving

- Progress is kept in the browser, and the Atlas lists every river where you have a lake or a stamp. A saved game comes back exactly. If one of its lakes is no longer a word, it opens as it was just before that pinch, and keeps its stamp.
- In a save from before endings were recorded, a finished game has that ending, and a stamp alone gives none. A tab that's still running a page from that time drops the recorded endings when it saves.
- If the save can't be read when the page opens, every river starts afresh, and the text is kept under the key `lake-all-progress.unread`. The surveyor says so ahead of the first lesson, or below his remark on a link. He says it on that visit alone, unless the browser couldn't save over the text.
- A browser that's killed may lose its last minute of saves.

### Layout

- In a window of any size, every button can be seen, every dialog shows a way to close it, and every note can be read, with touch or without. With larger text in the browser, that holds for font sizes up to 24 pixels, in windows from 320 pixels wide.
- The map is never under 192 pixels high. A note is whole unless the map is that small, and then it scrolls from its first line. A longer note never moves the river. A page or a dialog that's too tall for the window scrolls, and a dialog's title and × stay at its top.
- A row of four buttons has no icons up to 1,200 pixels wide, and under 320 the buttons go two to a row. These widths, like the others at which the styles change, grow with the font size.
- Every lake and sign has room, and a report always shows its picture and the stamps that the river has earned. Under a still pointer, the page comes to rest.

### Words

The everyday list has 1,540 words, and which count as everyday is a matter of taste. The vocabulary has about 43,700, taken from the English spelling file that comes with Vim, less the abbreviations that were noticed. That file's terms haven't been checked.

The vocabulary leaves out words that would be read on a sign as a slur on a people, a sexuality or a disability. They were screened by hand, which may have missed some. A word whose usual meaning is innocent stays, such as PANSY, as does one that only contains or resembles a slur, such as SPICE. A river's letters aren't screened, and can spell something offensive by chance, whether it's untouched or your pinches have joined them up.

## What's proved

The proofs are about the game's rules, and not the page around them. That the page gives them the right river, lake or press, saves after every move, and shows their answers is only tested. No claim says that it can't panic or hang.

- **Every river can be finished** ([chart.stet](site/src/rules/chart.stet)). Each comes with pinches that take only everyday words and leave a short one. That the generator always comes up with a river is only tested.
- **Pinching and letting in** ([valley.stet](site/src/rules/valley.stet)). A pinch succeeds exactly when its tiles spell a word, and moves just those to a new lake. A refused one changes nothing. Each tile is always in the river or in one lake, in its order, and every lake spells a word. Any lake can be let back in, and brings just the lakes that were later pinched around it. The newest comes back alone, and puts everything as it was before its pinch.
- **The warning** ([notes.stet](site/src/surveyor/notes.stet)) is about exactly the other lakes that would go, and is left out only if there are none. Writing out their names, or their number, is only tested.
- **Gestures** ([board.stet](site/src/rules/board.stet), [grip.stet](site/src/rules/grip.stet)). What's held lies within the river. Lifting a pointer pinches only what was held, and a pinch or a lake let in leaves nothing held. A drag, two taps, two fingers and two key presses each take just the tiles between their ends. After one end has been chosen, a tap or a key is the other, while a drag or two fingers start afresh. Which tile is under the pointer, and telling a tremble from a move, are only tested.
- **Saved games** ([progress.stet](site/src/rules/progress.stet)). A game whose lakes are all still words comes back exactly, and a readable save with wrong pinches gives a lawful game on the right letters. Saving one river leaves the others alone. "Surveyed" is earned only by finishing, and no later save takes it away. Saving keeps a river's endings in order, including that of a finished game whose save listed none. It adds the river's word exactly when the river is finished and the word is new, and adds nothing else.
- **Mouths** ([solver.stet](site/src/rules/solver.stet), [tally.stet](site/src/rules/tally.stet)). Each is listed once, is a short word from the solver's list, and can be reached by pinching only words from that list. The count is of just the mouths that you've finished as, and the rest are missing, shortest first. "Exhausted" is earned exactly when there are several and none is missing. Hints aim at just the missing ones, exactly when there's an ending and a mouth is missing. That the solver is given the everyday list, that no mouth is left out, and where hints lead are only tested.
- **Links** ([sharing.stet](site/src/rules/sharing.stet)). The lakes that "Share" writes open just the game that was sent, and count as wholly followed, if the friend has the same letters and vocabulary. However they're mangled, they give a game that pinching could reach, and don't leave it finished. How far a mangled link is followed is only tested.
- **A link's question** (the same file, and [app.stet](site/src/app.stet)). A link needs no question exactly when you have no lakes, you have the link's, or none of its lakes can be followed, and in that last case your game is to stay. The page takes up a link's lakes only after that rule has allowed it, or a question has been answered yes. That the rule is given your latest game, and that nothing else in opening a link changes it, are only tested.

A delta's size and mouths are checked on every call ([spring.stet](site/src/rivers/spring.stet)), since the generator tests each one and makes another if it fails.

The claims use the game's own checks of what's a word and what's finished. It's proved that only listed words are accepted. That every listed word is accepted, and that a finish has 3 to 5 letters, are only tested.

## What's only tested

- **A link always opens the same letters** ([links.tests](site/src/rivers/links.tests)). The tests pin the named rivers, every day of 2027, some 400 uncharted rivers and deltas, and the word lists.
- **Hints are true, and no mouth is left out** ([every_order.tests](site/src/rules/every_order.tests)). Both are compared with trying every order of pinches. For hints, that covers every position of nine named rivers and three brooks, and random play on some 200 more. For mouths, it covers the named rivers, every day of 2027 and some 400 generated ones. Hints are also followed from random positions until no mouth is missing. Once, by hand, all 100,000 deltas passed the comparison, and the slowest opened in under 0.6 seconds in Chromium on a desktop.
- **Mangled links** ([sharing.tests](site/src/rules/sharing.tests)) are compared with a slow model that tries every pinch.
- **Lakes and signs have room** ([sites.tests](site/src/land/sites.tests)), once they've settled, on samples of rivers and with as many as 14 lakes. A lake that found no room would overlap something.
- **The layout** ([page_tests/layout](site/src/page_tests/layout)) is measured in windows from 200 pixels wide and 256 high, on each side of the sizes at which the views' styles change. Buttons, dialogs and the longest notes that were found are tried with touch too. [large_text.mjs](site/test/large_text.mjs) measures them at a font size of 24 pixels, and one finished river at 20. Text is measured only in the fonts of the machine that runs the tests, so in a wider font a note may scroll sooner.
- **Rivers have traps.** Each named river has a tempting word that ruins it, as do at least 95 of 100 generated ones. That isn't asked of deltas.
- **No slur on a list is a word,** and nor is its plural ([words.tests](site/src/words/words.tests)).
- **The page's other rules** are tested by playing it ([page_tests](site/src/page_tests)), in two tabs and two browsers where that matters. A browser that won't copy is played by a fake. After every event, the tests also check that the game is on the named river, that no note points at a lake or a tile that isn't there, that a finish is on record, and that a hint's aim is up to date. No test listens to the sounds or sees the colors.

## The code

| In site/src | What it holds |
|-|-|
| rules/ | Pinching, charts, the solver, gestures, saved games, a link's lakes and the count of mouths, with lemmas in proofs/ |
| words/ | The word lists |
| rivers/ | The named rivers, and the generator |
| surveyor/ | The wording of signs, notes, hints and reports |
| land/ | The river's curve, sites for lakes, motion and paving |
| state/ | The game in play, the address, links, and which note shows |
| views/ | What the page draws, and its styles |
| page_tests/ | The tests that open the page, by subject. Other tests lie beside the files that they test |
| test_helpers/ | What several tests share |

Changing the everyday list or the generator changes what links open. Taking a word out of the vocabulary loses any saved or shared lake that spells it, with those made after it. A test fails in each case.

The page uses Stet's look, icons, dialogs and shortcuts. It leaves extra/undo, since undoing is only letting in the last lake, and extra/zoomable, since a drag and a two-finger pinch are already moves. It has no toasts or tooltips, since the surveyor does all the talking.
