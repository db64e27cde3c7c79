/* The foot has three layouts: wide, short and narrow. Each window gets exactly one, and a layout's
   block below has all of its heights.

   The height depends only on the window, so that a longer note can't move the river under a finger.
   It has room for the longest note. If the map is down to its own least height, the foot gives way
   as far as its min-height, and the note scrolls. */

footer { align-items: center; border-top: 2px solid var(--ink) }

.portrait { flex: none; border: 2px solid var(--ink); border-radius: 50%; background: #cfe6e2 }

.note {
  display: grid;
  flex: 1;
  align-content: safe center;
  align-self: stretch;
  min-width: 0;
  overflow-y: auto;
  overflow-wrap: anywhere;
}
.note p { margin: 0; line-height: 1.3 }
.heading { font: 700 1.25rem var(--font-heading) }
.detail { color: var(--faded-ink); font-size: 1rem }

.actions { display: flex; gap: 0.5rem }

/* In any but a large window, the note and the buttons are smaller, and a row of four has no icons.
   The short and narrow layouts make the note smaller still. */
@media (width <= 75em) {
  .heading { font-size: 1rem }
  .detail { font-size: 0.875rem }

  .actions { gap: 0.25rem }
  .actions button { padding-inline: 0.45rem; font-size: 0.8rem }
  /* The report is drawn in .actions too, so :global must only look inside the buttons. */
  .four-buttons > button :global(svg) { display: none }

  /* Fewer than four keep their full size where there's room: beside the note in a window over 60em
     wide, and below it in anything wider than a phone. */
  @media (width > 60em), (27.5em < width < 35em), (27.5em < width <= 47.5em) and (height > 30em) {
    .actions:not(.four-buttons) { gap: 0.5rem }
    .actions:not(.four-buttons) button { padding-inline: revert-layer; font-size: revert-layer }
  }
}

/* Wide: the portrait, the note and the buttons stand in a row. */
@media (width > 47.5em) and (height > 30em) {
  footer { display: flex; gap: 1rem; padding: 0 1.5rem }
  .portrait { width: 3.75rem; height: 3.75rem }

  /* This holds four lines of the note, or three in a large window. */
  footer { height: 5.75rem; min-height: 5.75rem }
}

/* Short, such as a phone on its side: the note and the buttons stand in a low row. */
@media (width >= 35em) and (height <= 30em) {
  footer { display: flex; gap: 1rem; padding: 0 0.75rem }
  @media (width <= 47.5em) { footer { gap: 0.75rem } }
  .portrait { display: none }
  .note p { line-height: 1.12 }
  .heading { font-size: 0.9rem }
  .detail { font-size: 0.8rem }

  /* Each rem holds about one line of the note. */
  footer { min-height: 4rem }
  @media (width > 43.75em) { footer { height: 4rem } }
  @media (width <= 43.75em) { footer { height: 5rem } }
}

/* Narrow, such as an upright phone: the buttons go below the note. */
@media (width < 35em), (width <= 47.5em) and (height > 30em) {
  footer {
    display: grid;
    grid-template: minmax(0, 1fr) auto / auto minmax(0, 1fr);
    gap: 0.25rem 0.75rem;
    padding: 0.25rem 0.75rem 0.6rem;
  }
  .portrait { width: 3rem; height: 3rem }
  .heading { font-size: 0.95rem }
  .detail { font-size: 0.85rem }
  .actions { grid-column: 1 / -1; flex-wrap: wrap }
  .actions button { flex: auto }

  @media (width < 22.5em) {
    footer { grid-template-columns: minmax(0, 1fr) }
    .portrait { display: none }
  }

  /* The narrower the window, the more lines a note takes. Each --note-room includes the foot's
     padding and gaps. */
  @media (width >= 20em) {
    /* The buttons take one row, and four lines of the note always show. */
    footer { height: calc(var(--note-room) + var(--button-size)); min-height: calc(6.4rem + var(--button-size)) }
    @media (width > 27.5em) { footer { --note-room: 6.4rem } } /* four lines */
    @media (width <= 27.5em) { footer { --note-room: 7.4rem } } /* five lines */
  }

  @media (width < 20em) {
    /* The buttons take two rows. The min-height is those and four lines at the usual font size, in
       pixels so that larger text can't raise it. It only happens to equal the map's least height. */
    .actions button { flex-basis: 40% }
    footer { height: calc(var(--note-room) + 2 * var(--button-size)); min-height: 192px }
    @media (width >= 18.75em) { footer { --note-room: 6.8rem } } /* four lines */
    @media (13.75em <= width < 18.75em) { footer { --note-room: 8.8rem } } /* six lines */
    @media (width < 13.75em) { footer { --note-room: 11.2rem } } /* eight lines */
  }
}
