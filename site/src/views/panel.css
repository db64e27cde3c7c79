.panel { width: min(38rem, 100vw - 1rem); max-width: none }
.panel.broad { width: min(62rem, 100vw - 1rem) }
.contents { display: grid; gap: 0.9rem }
.title { display: flex; align-items: center; justify-content: space-between }
h2 { margin: 0; font: 700 1.5rem var(--font-heading) }
