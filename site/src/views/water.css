path { fill: none; stroke-linejoin: round; stroke-linecap: round }
.bank { stroke: var(--bank, #fbf3dc) }
.rim { stroke: var(--deep-water) }
.shallows { stroke: #8fd0d8 }
.mosaic { stroke: #c4ebe8; stroke-linecap: butt }
.deeps { stroke: var(--water) }
