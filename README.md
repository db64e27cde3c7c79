# Lake All, No Facilities

A word game. Pinch words out of a winding river of enamel tiles, and each drifts off as an oxbow lake while the banks close up behind it. SHALLOW loses ALL and flows on as SHOW. Drain the river to one short word, and your lakes glaze the plain. A surveyor puts up the signs.

It's written in Stet, whose pages are experimental. It has been tried only in Chromium.

    stet run --watch       # serves it, and needs Node 22.15 or later
    stet test --scripts    # the script and some tests need Chromium
    stet release           # writes the site to site/dist

## How to play

- **Pinch** a word by dragging from one end to the other, tapping each end, or squeezing the ends with two fingers. By keyboard, follow the river with the arrows and press Enter on each end.
- **Let a lake back in** by choosing it, or use Undo for the last one.
- **Hint** flags where a useful word begins, and a second press names it. If the river is ruined, it names a lake to let in. Once a river has an ending, and while a mouth is missing, hints aim only at the missing mouths.
- **Mouths** are the everyday words that a river can be finished as, using only everyday words. Any other ending is a *backwater*. A river with several mouths shows a count, which lists the endings so far when it's chosen. Any finish earns the stamp "Surveyed", and finding all of several mouths earns "Exhausted". While one is missing, a finished river offers "Find another", which lets every lake back in.
- **Share** copies a link to the river with your lakes, while it has a lake and isn't finished. The link is the river's usual one, then `&lakes=` and each lake's first and last places in the untouched river, counted from 1 and oldest first, as in `?river=shallow&lakes=4-6,2-8`. It carries no endings or stamps. Whoever opens it has an ordinary game from there, at the river's usual address, and is asked first if they have other lakes on that river.
- **The Atlas** has twelve named rivers, one for each day, uncharted ones in three lengths, and deltas. Progress is kept in the browser, and the Atlas lists every river where you have a lake or a stamp. The address always names the open river, and a finished river's report can be copied with that link.

## The rules

1. Every river can be finished with everyday words.
2. Any word in the vocabulary is accepted, even a ruinous one.
3. Letters never change order or vanish.
4. Any lake can be let back in.

Players also rely on these, which the brief doesn't mention.

5. Undo takes back one pinch and no more.
6. The surveyor warns of just the lakes that would go too.
7. A saved game comes back exactly, if its lakes are all still words.
8. What's held always lies within the river.
9. A link always opens the same letters.
10. Hints are true, and following them finishes the river.
11. Every lake and sign has room.
12. The count is honest. Every mouth can be reached with everyday words, and none is left out.
13. Whenever a river stands finished, its word is recorded as an ending, once, in the order found. Play records nothing else, and never loses one.
14. When hints aim at missing mouths, following them from any position reaches one.
15. A delta has 20 to 28 letters and three to six mouths. At least three can be reached, with everyday words, without pinching its first tile.
16. A finished river's report always shows its picture and the stamps that it has earned.
17. Every dialog shows a way to close it, and every button can be seen, in a window of any size and at any point in a game. With larger text in the browser, this and rule 25 hold for font sizes up to 24 pixels, in windows from 320 pixels wide.
18. The lakes that a copied link opens are the ones that were sent, on the same tiles and in the same order.
19. No link, however mangled, gives a position that play couldn't reach.
20. A link's lakes are made in order, stopping before the first that can't be read or pinched, and any that would leave the river finished are left out from the end. The surveyor then says that the link couldn't all be followed. An empty `lakes=` is ignored, and so are the lakes of a link that names no river.
21. No link changes lakes that you've made unless you agree to it. If you have lakes on its river and the link's differ, you're asked which to keep, and anything but choosing the link's keeps yours. If none of its lakes can be followed, your game stays and nothing is asked.
22. Holding Space or Enter does no more than pressing it.
23. Pressing again where Undo was never loses more than one lake unasked.
24. Under a still pointer, the page comes to rest.
25. Every note can be read, with touch or without. It's whole unless the map is already as small as it goes, and then it scrolls, starting at its first line. A longer note never moves the river.

The brief left these open, and they were settled as follows.

- The vocabulary's words have 3 to 8 letters, and read downstream.
- It leaves out words that would be read on a sign as a slur on a people, a sexuality or a disability. They were screened by hand, which may have missed some. A word whose usual meaning is innocent stays, such as PANSY, as does one that only contains or resembles a slur, such as SPICE.
- An untouched river's letters aren't screened, and can spell something offensive by chance. Nor are letters that a player's pinches happen to join up.
- A saved game with a lake that's no longer a word opens as it was just before that pinch, and keeps its stamp.
- A river is finished when it's any word of 3 to 5 letters, and not only the one it was made from.
- A pinch may take the whole river, even a finished one. That leaves it dry, which isn't a finish.
- Letting in a lake also lets in any that were later pinched *around* it, so ALL brings back SHOW. The surveyor says so first. Other lakes stay lakes, though later ones may move or change glaze.
- Undo always lets in the newest lake. It doesn't bring back lakes that were let in.
- Once one end has been chosen, by a tap or a key, a press that's lifted without leaving its tile chooses the other. A press that goes on to another tile is a drag, and the earlier end is forgotten. One that only strays onto the plain lets go if it's lifted there, and still chooses the other end if it comes back.
- A tremble, or the river moving under a still pointer, doesn't make a press a drag.
- A mouth counts even if rarer words led to it. A game that the earlier version saved as finished has that ending, and an old stamp alone gives none.
- A river with one mouth has no count, no "Exhausted", and no word from the surveyor on whether an ending is new. Its report still lists its endings, and after a backwater it still offers "Find another" and hints toward its mouth.
- "Find another" is offered only while the river stands finished. At other times the button is "Start over", which asks first. "Find another" asks only if a lake has been chosen or let in since the last pinch, or since the river was opened.
- The surveyor calls an ending new only at the move that found it. After a reload, or in another tab, he has it already.
- A dialog that's taller than the window scrolls, and its title and × stay at the top. A window that's too short for the page scrolls too.
- Under 320 pixels wide, the buttons at the foot go two to a row. This width, and the others at which the styles change, grow with the browser's font size. The map is never under 192 pixels high.
- An address that names no river opens the one from the last visit.
- A link is compared with your game by the lakes that can be followed, and the same lakes in another order differ. Whichever you keep, the river's endings and stamps stay. If you keep yours, the surveyor says nothing of the link.
- "Share" is also offered while a lake is chosen, and on a dry river. Its note takes the place of a hint or a chosen lake, and lets go of any tiles that were held.
- Opening an address that has `lakes=` also drops any other parameters from it.
- While there are four buttons at the foot, they have no icons in a window up to 1,200 pixels wide.
- A link to a dry river opens dry, since that isn't a finish. If Undo then leaves a short word, that's a finish like any other.
- If the saved text can't be read when the page opens, every river starts afresh, and the text is kept under the key `lake-all-progress.unread`. The surveyor says so on that visit, ahead of the first lesson, or below his remark on a link's lakes. It isn't said again, unless the browser couldn't save over that text.
- A browser that's killed may lose its last minute of saves. A tab that's still running the earlier version drops the recorded endings when it saves.

## What's proved

The proofs are about the game's rules, and not the page around them. That the page gives them the right river, lake or press, saves after every move, and shows their answers is only tested. No claim says that it can't panic or hang.

- **Rule 1** ([chart.stet](site/src/rules/chart.stet)). Every river, named or generated, comes with pinches that take only everyday words and leave a short one. That the generator always comes up with a river is only tested.
- **Rule 2** ([valley.stet](site/src/rules/valley.stet)). A pinch succeeds exactly when its tiles spell a word. It moves just those tiles to a new lake, and a refused pinch changes nothing.
- **Rule 3** (the same file). Each tile is always in the river or in one lake. The tiles in each keep their order, and every lake spells a word.
- **Rule 4** (the same file). Any lake can be let back in, and brings just the lakes that were later pinched around it.
- **Rule 5** (the same file). The newest lake comes back alone, and that puts everything as it was before its pinch.
- **Rule 6** ([notes.stet](site/src/surveyor/notes.stet)). The warning is about exactly the other lakes that would go, and is left out only if there are none. Writing out their names, or their number, is only tested.
- **Rule 7** ([progress.stet](site/src/rules/progress.stet)). A game whose lakes are all still words comes back exactly from what was saved. Saving one river leaves the others alone. "Surveyed" is earned only by finishing, and no later save takes it away. A save that has wrong pinches, but can still be read, gives a lawful game on the right letters.
- **Rule 8** ([board.stet](site/src/rules/board.stet), [grip.stet](site/src/rules/grip.stet)). What's held lies within the river after any presses, moves and keys. Lifting a finger or the mouse button pinches only what was held, and a pinch or a lake let in leaves nothing held. A drag, two taps, two fingers and two key presses each take just the tiles between their ends. If one end was already chosen, a tap or a key is the other, while a drag or two fingers start afresh. Which tile is under the pointer, and telling a tremble from a move, are only tested.
- **Part of rule 12** ([solver.stet](site/src/rules/solver.stet), [tally.stet](site/src/rules/tally.stet)). Each of a river's mouths is listed once, is a short word from the solver's list, and can be reached by pinching only words from that list. The count is of just the mouths that you've finished as, and the rest are missing, shortest first. "Exhausted" is earned exactly when there are several and none is missing. That the solver is given the everyday list, and that no mouth is left out, are only tested.
- **Rule 13** ([progress.stet](site/src/rules/progress.stet)). Saving keeps a river's endings in order, including that of a game which the earlier version saved as finished. It adds the river's word exactly when the river is finished and the word is new, and adds nothing else.
- **When hints aim at mouths** ([tally.stet](site/src/rules/tally.stet)). They aim at just the missing mouths, exactly when the river has an ending and a mouth is missing. Where they then lead is only tested.
- **Rule 18** ([sharing.stet](site/src/rules/sharing.stet)). The list of lakes that "Share" writes opens just the game that was sent, and counts as wholly followed, if the friend has the same letters and vocabulary. That a link opens the same letters is rule 9, which is only tested.
- **Rule 19, and part of rule 20** (the same file). However a link's lakes are mangled, they give a game that pinching could reach on that river, and don't leave it finished. They may leave it dry, one Undo from a finish. How far a mangled link is followed is only tested.
- **Part of rule 21** (the same file, and [app.stet](site/src/app.stet)). A link needs no question exactly when you have no lakes, you have the link's, or none of its lakes can be followed, and in that last case your game is to stay. The page calls the function that takes up a link's lakes only after that rule has allowed it, or a question has been answered yes. That the rule is given your latest game, and that nothing else in opening a link changes it, are only tested.

Rule 15 is checked on every call ([spring.stet](site/src/rivers/spring.stet)): the generator tests each delta with the solver, and makes another if it fails.

The claims use the game's own checks of what's a word and what's finished. Only listed words are accepted, which is proved. That every listed word is accepted, and that a finish has 3 to 5 letters, are only tested. Which words count as everyday is a matter of taste.

## What's only tested

- **Rule 9** ([links.tests](site/src/rivers/links.tests)). The letters of the named rivers and 14 generated ones are written out. Fingerprints pin every day of 2027, 300 uncharted rivers, 100 deltas and the word lists. The page itself opens a save that's written out in a test, and its address is tried in another browser.
- **Rule 10** ([every_order.tests](site/src/rules/every_order.tests)). With the real lists, the advice is compared with trying every order, on all 14,000 or so rivers that the first nine named ones can be pinched into, and in random play on all twelve and 200 generated ones. It's also followed to a finish from random positions. The solver alone is compared on all short rivers of a two-letter alphabet.
- **Rule 11** ([sites.tests](site/src/land/sites.tests)). The river fits the plain in every shape that it can have. Once they've settled, lakes and signs keep clear of it and of each other on samples of named and generated rivers, after pinches and after lakes are let in, and with as many as 14 lakes. A lake that found no room would overlap something.
- **The rest of rule 12, and rule 15** ([every_order.tests](site/src/rules/every_order.tests)). The mouths are compared with trying every order, on the named rivers, every day of 2027, 200 generated rivers and 202 deltas, and on all short rivers of a two-letter alphabet. All 100,000 deltas passed the same comparison once, by hand. In Chromium on a desktop, the slowest of them opened in under 0.6 seconds, and the Atlas opened as fast with played deltas as with meanders.
- **Rule 14** (the same file, and [advice.tests](site/src/rules/advice.tests)). Advice toward missing mouths is compared with trying every order, on every river that three brooks can be pinched into. It's followed from random positions until no mouth is missing, and on the page for three deltas.
- **Rules 16 and 17** ([report.tests](site/src/page_tests/report.tests), [layout/buttons.tests](site/src/page_tests/layout/buttons.tests)). Windows from 200 pixels wide and 256 high are tried, on each side of most sizes at which the styles change. In them, the tests measure the reports of eight random rivers, with one ending or every mouth, each set of buttons at the foot of the page, and each dialog, scrolled to either end. Each kind of river's name is tried in the header and the report. The buttons and dialogs are tried with touch too. Text is measured only in the fonts of the machine that runs the tests.
- **Rule 25** ([layout/note.tests](site/src/page_tests/layout/note.tests)). The longest note that was found beside each set of buttons is measured in the same windows, with touch and without. In a wider font, it may scroll sooner.
- **Large text** ([large_text.mjs](site/test/large_text.mjs)). A script drives the built site in Chromium, since a page test can't set the font size. At 24 pixels it measures each set of buttons with a long note, and each dialog, in 21 windows, with touch and without. At 20 pixels it tries one finished river.
- **The rest of rule 20** ([rules/sharing.tests](site/src/rules/sharing.tests)). Links to generated rivers are mangled at random, and compared with a slow version that tries every pinch.
- **The rest of rule 21** ([link_question.tests](site/src/page_tests/link_question.tests)). Untouched, begun and finished games meet five kinds of link, in two tabs, and the question is left in each way.
- **Rule 22** ([keyboard.tests](site/src/page_tests/keyboard.tests)). Each key is held on each kind of control, and compared with a press.
- **Rule 23** ([find_another.tests](site/src/page_tests/find_another.tests)). After Undo has finished a river, each button that then shows is pressed. So it is after "Let it back in" and "Leave it".
- **Rule 24** ([still_pointer.tests](site/src/page_tests/still_pointer.tests)). The mouse is left at points around the edges of tiles, a sign, a button and a card.
- When "Share" is offered, what it copies, what that opens in another browser, and what's kept afterward ([shared_links.tests](site/src/page_tests/shared_links.tests)). A browser that won't copy is played by a fake.
- The count, the list of endings, the stamps and "Find another" as the page shows them, and that two tabs keep each other's endings ([mouths.tests](site/src/page_tests/mouths.tests)).
- That each named river has a tempting word that ruins it, as do at least 95 of 100 generated ones. That isn't asked of deltas.
- That none of a list of slurs is a word, and nor are their plurals ([words.tests](site/src/words/words.tests)). That a saved game stops just before such a lake.
- That the surveyor says when a save couldn't be read, and not on a first visit or when a record is only cut short ([saving.tests](site/src/page_tests/saving.tests)).
- That two tabs agree, and that the Atlas leads to every saved game.
- That the game is on the river that's named, and that no note offers a lake or flags a tile that isn't there. That a finished river has its ending on record, and that a hint's aim is up to date. These are checked after every event of every page test ([game.stet](site/src/state/game.stet)).
- The pointer and the keyboard, the surveyor's other notes, the report's words, and what else the page draws. No test listens to the sounds or sees the colors.

## The code

| In site/src | |
|-|-|
| rules/ | Pinching, charts, the solver, gestures, saved games, the lakes in a link and the count of mouths |
| rules/proofs/ | Lemmas for the claims about lakes, saved games, links and mouths |
| words/ | The word lists |
| rivers/ | The named rivers, and the generator |
| surveyor/ | Signs, notes, hints and reports |
| land/ | The river's curve, sites for lakes, motion and paving |
| state/, views/ | The only folders with vars or views |

The everyday list has 1,540 words, chosen by hand. The vocabulary has about 43,700, taken from the English spelling file that comes with Vim, less the abbreviations and slurs that were noticed. That file's terms must be checked before the site is published. Changing the everyday list or the generator changes what links open, and taking a word out of the vocabulary loses any saved or shared lake that spells it, with those made after it. A test fails in each case.

The page uses Stet's look, icons, dialogs and shortcuts. It leaves these parts:

- extra/undo, since undoing is letting in the last lake, and needs no history of its own.
- extra/zoomable, since a drag and a two-finger pinch are already moves.
- Toasts and tooltips, since the surveyor does all the talking, at the foot of the page.
