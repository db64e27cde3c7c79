# Reviews

## 2027-01-08, at d7eebfb

### Bug: on a touch phone, the surveyor's note is cut off, at a finish and when he warns of lakes

It needs a touch screen, and not just a narrow window. It was seen in Chromium with touch emulated, and the second case also with `tab.add_touch_screen()` before the visit. No real phone was tried.

| At 375 by 667, with touch | The right note | What can be read |
|-|-|-|
| On The Shallow, pinch MUD, REED, ALL and SHOW. | "River Calm. Straight. I have seen worse. 18 letters drained to 4, leaving 4 lakes and no facilities." | "seen worse. 18 letters drained to 4, leaving 4 lakes and" |
| Open `?river=shallow&lakes=4-6,2-8,12-14`, and tap Lake Mud. | "Lake Mud. As advertised. Its way back is through Lake Reed, which would go too." | The heading loses its top, and "go too" is half under "Share". |
| On The Shallow, pinch EMU, ALLOW, DASH and ELM, and press "Hint". | "It can't be finished from here. I would let in Lake Elm. It can go back where it came from." | The first line loses its top, and the last is half under the buttons. |

In each, the three buttons take two rows, and the note runs under both them and the map. It should be whole: README.md allows two rows only under 320 pixels, and rule 6 has the surveyor warn before lakes go. Without touch, the first and third cases fit in one row.

A finished river with no mouth missing does this from 360 to 398 pixels wide, and a chosen lake from 360 to 376. Those are common phones, and the first case ends every new player's first river. Two lesser misfits also showed with touch. At 761 by 500, a long note on a finish ran out of the footer. At 200 by 400, the report of Delta No. 7 scrolls sideways, and its picture loses its right edge.

### For the owner to decide

README.md names each of these, so they aren't counted as bugs.

1. **A link wipes the game on its river, and nothing brings it back.** Open `?river=shallow&lakes=4-6`, finish the river, and open the link again, as a friend might to return to their game. Only Mud is left, and Back doesn't help. `?river=shallow&lakes=x` wipes every lake and gives none in return. The stamp and endings stay, and the surveyor doesn't mention the loss. Should it ask first, or at least leave the game alone when no lake can be followed?
2. **A link can hand out a finish, one press late.** `?river=shallow&lakes=4-6,2-8,12-14,10-16,1-18` opens dry, and the surveyor asks for a lake to be let in. Letting in Calm earns "Surveyed" and the ending, without a pinch. Should that link be cut back too?
3. **A day's river can spell a slur.** On `?river=2027-04-26`, which everyone gets that day, pinching LOT leaves one as the river's first five letters. The vocabulary also keeps some forms of words that were taken out, such as LOONIER and QUEEREST.

### What was tried

All of it was on the built page in Chromium, and nothing else went wrong.

- 45 random games on every kind of river, by mouse and by touch, in windows from 280 to 1,440 pixels wide. Their 1,310 steps were compared with a separate model of the rules: pinches, lakes let in, Undo, reloads, the count of mouths, 467 hints, and 64 shared links opened in a new browser.
- Links that were cut short, repeated, reversed, oddly escaped or 3,000 lakes long, odd river names, the years 0 and 9999, and the site in a subfolder.
- Two tabs, Back after another tab had played, Back while "Start over" was asking, shortcuts behind dialogs, double presses, and moves and resizing while the water moved.
- A save that was cut short, one with impossible lakes, and the day's river in three time zones.
