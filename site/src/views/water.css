path { stroke-linejoin: round; stroke-linecap: round }
.water { fill: none }
.bank { stroke: var(--bank, #fbf3dc) }
.rim { stroke: var(--deep-water) }
.shallows { stroke: #8fd0d8 }
.mosaic { stroke: #c4ebe8; stroke-linecap: butt }
.deeps { stroke: var(--water) }
.ripple { fill: none; stroke: #a9dde2; stroke-width: 3 }
