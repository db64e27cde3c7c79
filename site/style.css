@import "stet/look";

@palette { color: #256b8a; gray: warm }

/* The views' media queries are in ems, so that larger text gets the styles of a smaller window. */

:root {
  --font-heading: "Iowan Old Style", Charter, Georgia, "DejaVu Serif", serif;
  --radius: 10px;
  /* A finger is no larger for the text being so. */
  --button-size: min(2.6rem, 44px);
  --ink: #22384a;
  --faded-ink: #52646f;
  --enamel: #fffaec;
  --water: #4aa3c0;
  --deep-water: #256b8a;
  --flag: #d9502b;
  color-scheme: light;
}

body { background: var(--enamel); color: var(--ink) }

.game {
  display: flex;
  flex-direction: column;
  height: 100dvh;
  background: var(--enamel);
  color: var(--ink);
}

/* The lakes' glazes, each dark enough to carry a white letter. */
.glaze-0 { --glaze: #c2452d; --wash: #f2a48b }
.glaze-1 { --glaze: #2f55b0; --wash: #a3bdee }
.glaze-2 { --glaze: #2c7a4b; --wash: #93d1a4 }
.glaze-3 { --glaze: #b8386b; --wash: #f0a6c0 }
.glaze-4 { --glaze: #a8650a; --wash: #f5c95e }
.glaze-5 { --glaze: #6f47a8; --wash: #c3aae8 }
.glaze-6 { --glaze: #14757a; --wash: #86d3c8 }
.glaze-7 { --glaze: #66751b; --wash: #c3d56c }

button { min-height: var(--button-size); font-weight: 600; white-space: nowrap }
button.icon { min-width: var(--button-size); max-width: 44px }
button:not(.ghost) { border: 1.5px solid var(--ink) }
button:not(.primary, .ghost) { background: #fff; color: var(--ink) }
button:not(.primary, .ghost, :disabled):hover { background: #fbeec8 }

dialog { border: 2px solid var(--ink); background: var(--enamel); color: var(--ink) }
dialog button { max-width: 100%; white-space: normal }

/* A question's buttons stick to its foot, so that large text can't push them out of sight. */
dialog.confirm { padding: 24px }
.confirm-buttons { position: sticky; bottom: -16px; background: var(--enamel); box-shadow: 0 0 0 8px var(--enamel) }
