.long-section { position: relative; height: var(--strip-height); padding: 0.9rem 1.1rem 1.4rem 3rem }

/* A finger that slides along the chart points at it, and one that slides up or down scrolls. */
.chart {
  display: block;
  width: 100%;
  height: 100%;
  overflow: visible;
  cursor: crosshair;
  touch-action: pan-y pinch-zoom;
  user-select: none;
}

.chart:not(:focus-visible) { outline: none }

.readout {
  position: absolute;
  inset: 0.3rem auto auto 3rem;
  margin: 0;
  padding: 0.1rem 0.4rem;
  border-radius: 0.3rem;
  background: var(--probe);
  color: white;
  font-size: 0.8rem;
  font-variant-numeric: tabular-nums;
  pointer-events: none;
}

.ruling-mark { overflow: visible }

line { stroke: var(--border) }
.probe { stroke: var(--probe); stroke-width: 2 }
circle { fill: var(--livery); stroke: var(--card); stroke-width: 1.5 }

text { font-size: 0.7rem; fill: var(--muted-foreground) }
.altitude { text-anchor: end; dominant-baseline: central }
.distance { text-anchor: middle }
.goal { text-anchor: end }

.goal, .caption {
  font: bold 0.85rem var(--font-heading);
  fill: var(--foreground);
  stroke: var(--card);
  stroke-width: 4;
  paint-order: stroke;
}

.ground { fill: light-dark(#e9d8b2, #54452f) }
.work { fill: var(--work); fill-opacity: 0.85 }

.grade {
  fill: none;
  stroke: var(--foreground);
  stroke-width: 1.5;
  vector-effect: non-scaling-stroke;
}

.grade.level { stroke: #e6a100; stroke-width: 3.5 }
.grade.to-come { stroke: var(--muted-foreground); stroke-dasharray: 1 5; stroke-linecap: round }
