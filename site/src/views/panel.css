.panel { width: min(38rem, 100vw - 1rem); max-width: none; padding: 1.5rem; scroll-padding-top: 4.5rem }
.panel.broad { width: min(62rem, 100vw - 1rem) }
.contents { display: grid; gap: 0.9rem }

/* The title sticks to the panel's top edge, so that the mark which closes it can't scroll away. */
.title {
  position: sticky;
  top: -1.5rem;
  z-index: 1;
  display: flex;
  align-items: center;
  justify-content: space-between;
  margin: -0.5rem;
  padding: 0.5rem;
  background: var(--enamel);
}
h2 { margin: 0; font: 700 1.5rem var(--font-heading); overflow-wrap: anywhere }

@media (width < 20em) {
  .panel { padding-inline: 0.75rem }
  h2 { font-size: 1.1rem }
}
