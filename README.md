# Lake All, No Facilities

A word game. Pinch words out of a winding river of enamel tiles, and each drifts off as an oxbow lake while the banks close up behind it. SHALLOW loses ALL and flows on as SHOW. Drain the river to one short word, and your lakes glaze the plain. A surveyor puts up the signs.

It's written in Stet, whose pages are experimental. It has been tried only in Chromium.

    stet run --watch    # serves it, and needs Node 22.15 or later
    stet test           # some tests need Chromium
    stet release        # writes the site to site/dist

## How to play

- **Pinch** a word by dragging from one end to the other, tapping each end, or squeezing the ends with two fingers. By keyboard, follow the river with the arrows and press Enter on each end.
- **Let a lake back in** by choosing it, or use Undo for the last one.
- **Hint** flags where a useful word begins, and a second press names it. If the river is ruined, it names a lake to let in.
- **The Atlas** has twelve named rivers, one for each day, and uncharted ones in three lengths. Progress is kept in the browser. A finished river's report can be copied, with a link to that river.

## The rules

1. Every river can be finished with everyday words.
2. Any word in the vocabulary is accepted, even a ruinous one.
3. Letters never change order or vanish.
4. Any lake can be let back in.

The brief left these open, and they were settled as follows.

- The vocabulary's words have 3 to 8 letters, and read downstream.
- A river is finished when it's any word of 3 to 5 letters, and not only the one it was made from.
- A pinch may take the whole river, even a finished one. That leaves it dry, which isn't a finish.
- Letting in a lake also lets in any that were later pinched *around* it, so ALL brings back SHOW. The surveyor says so first. Other lakes stay lakes, though later ones may move or change glaze.

## What's proved

- **Rule 1** ([chart.stet](site/src/rules/chart.stet)). Every river, named or generated, is a `Chart`. Each has a route that, played by the game's own pinch, takes only everyday words and leaves a short one.
- **Rule 2** ([valley.stet](site/src/rules/valley.stet)). A pinch succeeds exactly when its tiles spell a word. It moves just those tiles to a new lake, and a refused pinch changes nothing.
- **Rule 3** (the same file). Each tile is always in exactly one water, the tiles in each water are in their first order, and every lake spells a word.
- **Rule 4** (the same file). Letting in a lake always returns it to the river, along with just those lakes that have tiles on both sides of its first.

In those claims, a word is whatever the lookup finds. That it finds every word in the two lists is only tested, and which words count as everyday is a matter of taste.

## What's only tested

- Hints. The solver is compared with trying every order, on all short rivers of a two-letter alphabet.
- That each named river has a tempting word that ruins it, as do at least 95 of 100 generated ones.
- That a saved game comes back exactly, and that two tabs agree.
- That the river fits the plain, and that lakes and signs keep clear of it and of each other once they've settled.
- The gestures, the surveyor's notes, the report, and what the page draws. No test listens to the sounds.

## The code

| In site/src | |
|-|-|
| rules/ | Pinching, charts, the solver, gestures and saved games |
| words/ | The word lists |
| rivers/ | The named rivers, and the generator |
| surveyor/ | Signs, notes, hints and reports |
| land/ | The river's curve, sites for lakes, motion and paving |
| state/, views/ | The only folders with vars or views |

The everyday list has 1,540 words, chosen by hand. The vocabulary has about 43,700, taken from the English spelling file that comes with Vim, less the abbreviations and slurs that were noticed. Check that file's terms before you publish the site. Changing either list can change the generated rivers, and so what their links open.

The page uses Stet's look, icons, dialogs and shortcuts. It leaves these parts:

- extra/undo, since undoing is letting in the last lake, and needs no history of its own.
- extra/zoomable, since a drag and a two-finger pinch are already moves.
- Toasts and tooltips, since the surveyor does all the talking, at the foot of the page.
