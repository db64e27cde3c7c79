.motif {
  fill: none;
  stroke: #6f9480;
  stroke-width: 1.6;
  stroke-linecap: round;
  stroke-linejoin: round;
  opacity: 0.6;
}

.wash { fill: var(--wash) }
.ornament { fill: #fff; fill-opacity: 0.42 }

@media (prefers-reduced-motion: no-preference) {
  .band { animation: glaze 0.7s backwards; transition: opacity 0.7s 1s }
}

@keyframes glaze {
  from { opacity: 0 }
}
