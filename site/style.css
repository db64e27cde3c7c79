@import "stet/look";

@palette { color: #256b8a; gray: warm }

:root {
  --font-heading: "Iowan Old Style", Charter, Georgia, "DejaVu Serif", serif;
  --radius: 10px;
  --ink: #22384a;
  --enamel: #fffaec;
  --water: #4aa3c0;
  --deep-water: #256b8a;
  --flag: #d9502b;
  color-scheme: light;
}

body { background: var(--enamel); color: var(--ink) }

.game {
  display: grid;
  grid-template: minmax(14rem, 1fr) auto / minmax(0, 1fr);
  height: 100dvh;
}
