# Reviews

The bugs in both of these reviews have been fixed, and the owner has settled their questions. README.md says what holds now.

## 2027-01-08, at d7eebfb

### Bug: on a touch phone, the surveyor's note is cut off, at a finish and when he warns of lakes

It needs a touch screen, and not just a narrow window. It was seen in Chromium with touch emulated, and the second case also with `tab.add_touch_screen()` before the visit. No real phone was tried.

| At 375 by 667, with touch | The right note | What can be read |
|-|-|-|
| On The Shallow, pinch MUD, REED, ALL and SHOW. | "River Calm. Straight. I have seen worse. 18 letters drained to 4, leaving 4 lakes and no facilities." | "seen worse. 18 letters drained to 4, leaving 4 lakes and" |
| Open `?river=shallow&lakes=4-6,2-8,12-14`, and tap Lake Mud. | "Lake Mud. As advertised. Its way back is through Lake Reed, which would go too." | The heading loses its top, and "go too" is half under "Share". |
| On The Shallow, pinch EMU, ALLOW, DASH and ELM, and press "Hint". | "It can't be finished from here. I would let in Lake Elm. It can go back where it came from." | The first line loses its top, and the last is half under the buttons. |

In each, the three buttons take two rows, and the note runs under both them and the map. It should be whole: README.md allows two rows only under 320 pixels, and rule 6 has the surveyor warn before lakes go. Without touch, the first and third cases fit in one row.

A finished river with no mouth missing does this from 360 to 398 pixels wide, and a chosen lake from 360 to 376. Those are common phones, and the first case ends every new player's first river. Two lesser misfits also showed with touch. At 761 by 500, a long note on a finish ran out of the footer. At 200 by 400, the report of Delta No. 7 scrolls sideways, and its picture loses its right edge.

### For the owner to decide

README.md names each of these, so they aren't counted as bugs.

1. **A link wipes the game on its river, and nothing brings it back.** Open `?river=shallow&lakes=4-6`, finish the river, and open the link again, as a friend might to return to their game. Only Mud is left, and Back doesn't help. `?river=shallow&lakes=x` wipes every lake and gives none in return. The stamp and endings stay, and the surveyor doesn't mention the loss. Should it ask first, or at least leave the game alone when no lake can be followed?
2. **A link can hand out a finish, one press late.** `?river=shallow&lakes=4-6,2-8,12-14,10-16,1-18` opens dry, and the surveyor asks for a lake to be let in. Letting in Calm earns "Surveyed" and the ending, without a pinch. Should that link be cut back too?
3. **A day's river can spell a slur.** On `?river=2027-04-26`, which everyone gets that day, pinching LOT leaves one as the river's first five letters. The vocabulary also keeps some forms of words that were taken out, such as LOONIER and QUEEREST.

### What was tried

All of it was on the built page in Chromium, and nothing else went wrong.

- 45 random games on every kind of river, by mouse and by touch, in windows from 280 to 1,440 pixels wide. Their 1,310 steps were compared with a separate model of the rules: pinches, lakes let in, Undo, reloads, the count of mouths, 467 hints, and 64 shared links opened in a new browser.
- Links that were cut short, repeated, reversed, oddly escaped or 3,000 lakes long, odd river names, the years 0 and 9999, and the site in a subfolder.
- Two tabs, Back after another tab had played, Back while "Start over" was asking, shortcuts behind dialogs, double presses, and moves and resizing while the water moved.
- A save that was cut short, one with impossible lakes, and the day's river in three time zones.

## 2027-01-08, a second look, at 4edeea5

The code is as it was for the review above, so its bug and its questions still stand.

### Bug 1: holding Space on a lake lets it in, with the lakes around it

- **Input.** Open `?river=shallow&lakes=4-6,2-8,12-14`, and Tab to Lake Mud. Hold Space until the key repeats, which usually takes half a second, and let go. In a test, that's `tab.focus("Lake Mud")`, and then `key_down`, `key_repeat` and `key_up` of `"space"`. It was seen in Chromium.
- **The right answer.** The lake is only chosen, as it is by a short press of Space or by holding Enter. All three lakes stay, and the surveyor says "Its way back is through Lake Reed, which would go too." README.md has him say so first, so that the player can leave it. keyboard.tests also asks that a held key do no more than a pressed one, but it doesn't try Space on a lake.
- **What it did.** The warning showed only while the key was down. Letting go gave "Lakes Mud and Reed let back in", and left CREMUDEDASHOWLM with All alone. Undo doesn't bring them back, so they have to be pinched again. On `?river=jumble&lakes=7-10,12-15,6-16`, the same press on Coin lost Coin and Rug.

### Bug 2: with large text in the browser, buttons and the note run out of sight

- **Input.** Set Chromium's font size to "Very large", which is 24 pixels, and leave the zoom alone. At 800 by 600, on Delta No. 7, pinch TAR, TOUR, ATE, HAS and HARM.
- **The right answer.** Every button can be seen, by rule 17, and the note is whole.
- **What it did.** Sound and "?" were wholly past the right edge, and so was most of Atlas. The page has to be scrolled sideways to reach them. The note's start, "River Acid. Straight.", was under the map, where no scrolling shows it.

The header also ran over at 600, 900 and 940 pixels wide, and fitted at 960. On a touch screen of 412 by 800, the note ran 48 pixels above the footer. At "Large", which is 20 pixels, every button showed in the seven windows that were tried, but the note ran 16 pixels over at 375 by 667.

### For the owner to decide

1. **On a phone, a second Undo can wipe the game.** At 390 by 844, with touch, on Delta No. 7, pinch TAR, TOUR, ATE, HAS, HARM and ACID, which leaves it dry. Tap the left edge of Undo twice, half a second or more apart, to take back two pinches. The first tap finishes the river, so the second lands on "Find another", and the other five lakes go. The two buttons share 13 pixels at each width tried from 320 to 430, and the rest of Undo opens the report. README.md says that "Find another" doesn't ask, so this isn't counted as a bug. Should it ask, or stand elsewhere?
2. **An untouched river can spell a slur.** `?river=2029-08-11`, which everyone gets that day, begins with a three-letter one that words.tests lists. `?river=river-2207` has it too, and `?river=2028-02-25` spells PENIS. README.md warns only of letters that pinches join up. Changing those rivers would break rule 9. Is that worth doing before any links are published?

### What was tried

All of it was in Chromium, apart from the search of rivers' letters, and nothing else went wrong.

- Storage that was really full, and storage that the browser's settings blocked. The game went on, and said that it couldn't save. On a phone, that notice covers the buttons at the foot until it's dismissed. A clipboard that was really denied got the right note.
- Enter held on Hint, Undo and a lake, the shortcuts with capital letters, and Ctrl+Shift+Z.
- Three fingers at once, a drag that ended on a button, a drag on a page that had scrolled, and double presses on "Let it back in".
- Dark mode, forced colors, and Back while the list of endings was open.
- A save with three years of daily rivers and 2,000 others. The page and the Atlas each opened in under 0.4 seconds. "Show earlier ones" slowed to 2 seconds by the 104th card.
- Hints followed to a finish on 12 meanders, with the processor slowed four times. The slowest took 0.14 seconds.
- The untouched letters of every day from 2027 to 2030, and of 4,000 uncharted rivers, searched for a short list of offensive words.
