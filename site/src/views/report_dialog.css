.picture { position: relative; overflow: hidden; border: 1.5px solid var(--ink); border-radius: var(--radius); --stamp-size: 0.95rem }
h3 { font-size: 1rem }
h3, p, ol { margin: 0 }
ol { padding-left: 1.6rem }
li { margin: 0.15rem 0 }
strong { color: var(--glaze, inherit); font-family: var(--font-heading) }
