/* The map has no text to make room for, so its least height is in pixels. */
.landscape { flex: 1 0 192px; position: relative; overflow: hidden; background: #faf7ea }

svg {
  position: absolute;
  inset: 0;
  width: 100%;
  height: 100%;
  will-change: transform;
  touch-action: none;
  user-select: none;
  -webkit-user-select: none;
  -webkit-tap-highlight-color: transparent;
}
