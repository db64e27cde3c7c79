.river path { fill: none; stroke-linejoin: round }
.river .bank { stroke: #fbf3dc; stroke-width: 96 }
.river .rim { stroke: var(--deep-water); stroke-width: 84 }
.river .shallows { stroke: #8fd0d8; stroke-width: 80 }
.river .mosaic { stroke: #b9e6e6; stroke-width: 80; stroke-dasharray: 11 11 }
.river .deeps { stroke: var(--water); stroke-width: 66 }
