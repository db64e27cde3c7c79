.river path { fill: none; stroke-linejoin: round }
.river .bank { stroke: #fbf3dc; stroke-width: 96 }
.river .rim { stroke: var(--deep-water); stroke-width: 84 }
.river .shallows { stroke: #8fd0d8; stroke-width: 80 }
.river .mosaic { stroke: #b9e6e6; stroke-width: 80; stroke-dasharray: 11 11 }
.river .deeps { stroke: var(--water); stroke-width: 66 }

.reach { fill: transparent }
.edge { fill: var(--tile-edge, #1d5670) }
.face {
  fill: var(--tile-face, #fff6e0);
  stroke: var(--tile-edge, #1d5670);
  stroke-width: 1.5;
  transition: fill 0.2s;
}
.gleam { fill: none; stroke: #fff; stroke-width: 3; stroke-linecap: round; opacity: 0.85 }
.tile text { fill: var(--ink); font: 700 29px var(--font-heading); text-anchor: middle }
