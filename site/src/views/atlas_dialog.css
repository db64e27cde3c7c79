.fresh { display: grid; grid-template-columns: minmax(0, 17rem) 1fr; gap: 1.5rem; align-items: center }
.named, .others { display: grid; grid-template-columns: repeat(auto-fill, minmax(12rem, 1fr)); gap: 0.9rem }
.uncharted { display: grid; gap: 0.5rem }
h3, p { margin: 0 }
small { margin-left: 0.5rem; font: 0.85rem var(--font-sans) }

a {
  position: relative;
  display: grid;
  align-content: start;
  overflow: hidden;
  border: 1.5px solid var(--ink);
  border-radius: var(--radius);
  background: #fff;
  color: var(--ink);
  text-decoration: none;
}
a:hover { box-shadow: 0 0 0 2px var(--ink) }
a[aria-current="page"] { border-color: var(--flag); box-shadow: 0 0 0 2px var(--flag) }
strong { padding: 0.5rem 0.65rem 0; font: 700 0.9rem var(--font-heading) }
.standing, .count { padding: 0 0.65rem 0.45rem; color: var(--faded-ink); font-size: 0.85rem }
.count { margin-top: -0.45rem }

@media (width <= 37.5em) {
  .fresh { grid-template-columns: 1fr; gap: 1rem }
  .named, .others { grid-template-columns: 1fr 1fr; gap: 0.6rem }
}
