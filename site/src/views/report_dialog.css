.picture { position: relative; overflow: hidden; border: 1.5px solid var(--ink); border-radius: var(--radius) }
.stamp { position: absolute; top: 0.8rem; right: 0.8rem; font-size: 0.95rem }
p, ol { margin: 0 }
ol { padding-left: 1.6rem }
li { margin: 0.15rem 0 }
strong { color: var(--glaze, inherit); font-family: var(--font-heading) }
