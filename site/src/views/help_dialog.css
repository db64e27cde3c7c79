p { margin: 0; font-size: 1rem }
strong { font-family: var(--font-heading) }
.example { font: 700 1.3rem var(--font-heading); text-align: center }
mark { margin: 0 0.1em; padding: 0.1em 0.2em; border-radius: 6px; background: var(--flag); color: #fff }
