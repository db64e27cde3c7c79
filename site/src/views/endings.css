.endings { display: grid; gap: 0.5rem 0.75rem; margin: 0; padding: 0; list-style: none }
/* A long list goes in columns, so that a phone shows it all at once. */
.endings:has(li:nth-child(9)) { grid-template-columns: repeat(auto-fill, minmax(8.75rem, 1fr)) }
li { display: flex; flex-wrap: wrap; align-items: center; align-content: start; gap: 0 0.5rem; margin: 0 }
small { color: var(--faded-ink); font-size: 0.85rem; font-style: italic }

.word { display: flex; gap: 0.125rem }
.word span {
  display: grid;
  place-items: center;
  width: 1.65rem;
  height: 1.8rem;
  border: 1.5px solid #102c45;
  border-radius: 6px;
  background: #1f4f7a;
  color: #fff;
  font: 700 1rem/1 var(--font-heading);
}
.backwater .word span { border-color: var(--faded-ink); background: #efecd2; color: var(--ink) }
.missing .word span { border: 1.5px dashed var(--faded-ink); background: #fff }
