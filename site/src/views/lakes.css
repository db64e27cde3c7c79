.lake {
  --tile-face: var(--glaze);
  --tile-edge: #173f52;
  --letter: #fff;
  --sheen: 0.08;
  cursor: pointer;
  outline: none;
}
.lake:hover { --bank: #fff }
/* The sign shows the focus too, since the banks may be marked as chosen. */
.lake:focus-visible { --bank: var(--ink); --sign-edge: var(--ink) }
.lake.chosen { --bank: var(--flag) }
