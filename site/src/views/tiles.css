/* A lake or a grip sets --tile-face. Otherwise each letter has the tint of its own firing. */
.firing-0 { --fired: #fbe6bd }
.firing-1 { --fired: #f9d9cb }
.firing-2 { --fired: #e9e0ee }
.firing-3 { --fired: #efecd2 }

/* Only the reach answers to the pointer. The body lifts on hover, and could slip from under it. */
.reach { fill: transparent }
.body { transition: scale 0.15s, translate 0.15s; pointer-events: none }
.edge { fill: var(--tile-edge, #1d5670) }
.face {
  fill: var(--tile-face, var(--fired));
  stroke: var(--tile-edge, #1d5670);
  stroke-width: 1.5;
  transition: fill 0.15s;
}
.pool { fill: #fff; opacity: var(--sheen, 0.55) }
.gleam { fill: none; stroke: #fff; stroke-width: 3; stroke-linecap: round; opacity: calc(var(--sheen, 0.55) + 0.25) }
text { fill: var(--letter, var(--ink)); font: 700 29px var(--font-heading); text-anchor: middle }

[role="button"] { cursor: pointer; outline: none }
[role="button"]:focus-visible .reach { stroke: var(--ink); stroke-width: 3; fill: #fff; scale: 1.15 }
@media (hover: hover) {
  [role="button"]:hover .body { translate: 0 -2px }
}

.finished { --tile-face: #1f4f7a; --tile-edge: #102c45; --letter: #fff; --sheen: 0.08 }

.flagged { --tile-face: #fbd877; --tile-edge: #a63a1a; --sheen: 0.45 }
.flag {
  fill: var(--flag);
  stroke: var(--ink);
  stroke-width: 2.5;
  stroke-linecap: round;
  stroke-linejoin: round;
  pointer-events: none;
}

[aria-pressed="true"] { --tile-face: #f7bd33; --tile-edge: #8a5a00; --letter: var(--ink); --sheen: 0.25 }
[aria-pressed="true"] .body { scale: 1.07 }
.word [aria-pressed="true"] { --tile-face: var(--flag); --tile-edge: #7c2410; --letter: #fff; --sheen: 0.1 }

@media (prefers-reduced-motion: no-preference) {
  .refused .body { animation: rattle 0.12s 3 }
}

@keyframes rattle {
  25% { rotate: -7deg }
  75% { rotate: 7deg }
}
