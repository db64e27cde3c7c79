/* The height is fixed, so that a longer note can't move the river under a finger. */
footer {
  display: flex;
  align-items: center;
  gap: 1rem;
  height: 5.75rem;
  padding: 0 1.5rem;
  border-top: 2px solid var(--ink);
}

.note { flex: 1; min-width: 0; overflow-wrap: anywhere }
.note p { margin: 0; line-height: 1.3 }
.heading { font: 700 1.25rem var(--font-heading) }
.detail { color: #52646f; font-size: 1rem }

.portrait { flex: none; width: 3.75rem; height: 3.75rem; border: 2px solid var(--ink); border-radius: 50%; background: #cfe6e2 }
