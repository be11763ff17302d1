path { fill: none; stroke-linecap: round; stroke-linejoin: round }

.guide { stroke: #1d4fa8; stroke-width: 3.6 }
.crosshair { stroke: var(--ink); stroke-width: 2 }
.proposed { stroke: var(--ink); stroke-width: 2; stroke-dasharray: 6 5; opacity: 0.7 }
.proposed.refused { stroke: #d11414 }

.quote {
  font: bold 13px var(--font-sans);
  fill: var(--ink);
  stroke: var(--paper);
  stroke-width: 4;
  stroke-linejoin: round;
  paint-order: stroke;
  text-anchor: middle;
}

@media (max-width: 46rem) {
  .guide { stroke-width: 6 }
}
