.lake {
  --tile-face: var(--glaze);
  --tile-edge: #173f52;
  --letter: #fff;
  --sheen: 0.08;
  cursor: pointer;
  outline: none;
}
.lake:hover { --bank: #fff }
.lake:focus-visible { --bank: var(--ink) }
.lake.chosen { --bank: var(--flag) }
