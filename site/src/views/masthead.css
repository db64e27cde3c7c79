header {
  display: flex;
  align-items: center;
  gap: 1.25rem;
  padding: 0.55rem 1.5rem;
  border-bottom: 2px solid var(--ink);
}

/* The title is an enamel sign too. */
h1 {
  margin: 0;
  padding: 0.65rem 1.1rem;
  border-radius: 9px;
  background: #1f4f7a;
  box-shadow: inset 0 0 0 3px #1f4f7a, inset 0 0 0 4.5px #fff;
  color: #fff;
  font: 700 1.15rem/1.2 var(--font-heading);
  white-space: nowrap;
}
h1 span { font-weight: 400 }

.title { display: flex; flex: 1; align-items: center; gap: 0 0.5rem }
.river { display: grid; flex: 1; margin: 0; line-height: 1.25 }
.river strong { font: 700 1rem var(--font-heading) }
.river span { color: var(--faded-ink); font-size: 0.875rem }
.tools { display: flex; gap: 0.5rem }

@media (width <= 47.5em), (height <= 30em) {
  header { gap: 0.6rem; padding: 0.3rem 0.75rem }
  h1 { padding: 0.45rem 0.65rem; font-size: 0.85rem; text-align: center }
  h1 span { display: block; font-size: 0.7rem }
  .river strong { font-size: 0.8rem }
  .river span { display: none }
  .tools { gap: 0.25rem }
}

/* A phone has no room for the count beside the tools, so it goes below with the river's name. */
@media (width <= 35em) {
  header:has(.count) { flex-wrap: wrap; justify-content: space-between; row-gap: 0.3rem }
  .title:has(.count) { order: 1; flex-basis: 100% }
  .count { min-height: 32px; padding-block: 0; font-size: 0.8rem }
}

@media (width < 22.5em) {
  header { column-gap: 0.25rem; padding-inline: 0.5rem }
}

/* Here there's no room for the name beside the tools, even without a count. */
@media (width < 20em) {
  header { flex-wrap: wrap; justify-content: space-between }
  .title { order: 1; flex-basis: 100% }
  .tools button { width: var(--button-size); padding-inline: 0 }
}
