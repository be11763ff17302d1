path { stroke: var(--ink); stroke-width: 1.2; stroke-linejoin: round }

.wall { fill: var(--paper) }
.roof { fill: var(--livery) }
.opening { fill: var(--ink); stroke: none }
.timber { fill: none; stroke-width: 1.7 }
.wheel { fill: var(--level) }

circle { fill: var(--livery); stroke: var(--paper); stroke-width: 2 }

text {
  font: bold 14px var(--font-heading);
  fill: var(--ink);
  stroke: rgb(255 250 240 / 0.85);
  stroke-width: 3.5;
  stroke-linejoin: round;
  paint-order: stroke;
  text-anchor: middle;
}

@media (max-width: 46rem) {
  text { font-size: 22px }
}
