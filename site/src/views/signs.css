.posts { stroke: #7a6248; stroke-width: 5; stroke-linecap: round }
.shadow { fill: var(--ink); opacity: 0.3 }
.plate { fill: #fffdf6; stroke: var(--sign-edge, none); stroke-width: 4 }
.border { fill: none; stroke: var(--glaze); stroke-width: 1.6 }

text { text-anchor: middle }
.name { fill: var(--glaze); font: 700 15px var(--font-heading) }
.remark { fill: var(--ink); font: 13px "Helvetica Neue", Arial, sans-serif }
.name.large { font-size: 21px }
.remark.large { font-size: 17px }

.walker { pointer-events: none }

@media (prefers-reduced-motion: no-preference) {
  .walker { transition: transform 1.3s ease-in-out }
  .raised {
    transform-origin: 0 38px;
    animation: raise 0.35s 1.15s cubic-bezier(0.3, 1.5, 0.6, 1) backwards;
  }
}

@keyframes raise {
  from { transform: scaleY(0) }
}
