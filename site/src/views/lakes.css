.lake { --tile-face: var(--glaze); --tile-edge: #173f52; --letter: #fff; --sheen: 0.08 }
