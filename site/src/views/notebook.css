/* The height depends only on the window, so that a longer note can't move the river under a finger.
   It has room for the longest note, but gives way as far as its min-height if the map needs that. */
footer {
  display: flex;
  align-items: center;
  gap: 1rem;
  height: 5.75rem;
  min-height: 5.75rem;
  padding: 0 1.5rem;
  border-top: 2px solid var(--ink);
}

/* A note that's too long for the room left scrolls. */
.note {
  display: grid;
  flex: 1;
  align-content: safe center;
  align-self: stretch;
  min-width: 0;
  overflow-y: auto;
  overflow-wrap: anywhere;
}
.note p { margin: 0; line-height: 1.3 }
.heading { font: 700 1.25rem var(--font-heading) }
.detail { color: var(--faded-ink); font-size: 1rem }

.portrait { flex: none; width: 3.75rem; height: 3.75rem; border: 2px solid var(--ink); border-radius: 50%; background: #cfe6e2 }

.actions { display: flex; gap: 0.5rem }

@media (width <= 75em) {
  .heading { font-size: 1rem }
  .detail { font-size: 0.875rem }
}

@media (width <= 47.5em) {
  footer {
    display: grid;
    grid-template: minmax(0, 1fr) auto / auto minmax(0, 1fr);
    gap: 0.25rem 0.75rem;
    height: calc(6.4rem + var(--button-size));
    min-height: calc(6.4rem + var(--button-size));
    padding: 0.25rem 0.75rem 0.6rem;
  }
  .portrait { width: 3rem; height: 3rem }
  .heading { font-size: 0.95rem }
  .detail { font-size: 0.85rem }
  .actions { grid-column: 1 / -1; flex-wrap: wrap }
  .actions button { flex: auto }
}

@media (width <= 27.5em) {
  footer { height: calc(7.4rem + var(--button-size)) }
}

@media (width < 22.5em) {
  footer { grid-template-columns: minmax(0, 1fr) }
  .portrait { display: none }
}

/* The buttons go two to a row here, and the narrower the window, the more lines a note takes. */
@media (width < 20em) {
  footer { height: calc(6.8rem + 2 * var(--button-size)); min-height: 192px }
  .actions button { flex-basis: 40% }
}

@media (width < 18.75em) {
  footer { height: calc(8.8rem + 2 * var(--button-size)) }
}

@media (width < 13.75em) {
  footer { height: calc(11.2rem + 2 * var(--button-size)) }
}

@media (height <= 30em) and (width >= 35em) {
  footer { display: flex; height: 4rem; min-height: 4rem; padding: 0 0.75rem }
  .portrait { display: none }
  .note p { line-height: 1.12 }
  .heading { font-size: 0.9rem }
  .detail { font-size: 0.8rem }
}

@media (height <= 30em) and (width >= 35em) and (width <= 43.75em) {
  footer { height: 5rem }
}

/* A phone has no room for three buttons at their full size, and nor has a small window that puts
   them beside the note. */
@media (width <= 27.5em), (width > 47.5em) and (width <= 60em), (height <= 30em) and (width >= 35em) and (width <= 60em) {
  .actions { gap: 0.25rem }
  .actions button { padding-inline: 0.45rem; font-size: 0.8rem }
}

/* A river with a lake has four buttons, unless it's finished with no mouth missing, or a lake is
   chosen. They do without their icons.
   The report is drawn in .actions too, so :global must only look inside the buttons. */
@media (width <= 75em) {
  .actions:has(> :nth-child(4)) { gap: 0.25rem }
  .actions:has(> :nth-child(4)) button { padding-inline: 0.45rem; font-size: 0.8rem }
  .actions:has(> :nth-child(4)) > button :global(svg) { display: none }
}
