svg { width: 100%; height: 2.1rem; --iron: light-dark(#3b322c, #8d8178) }
.rail { stroke: var(--muted-foreground); stroke-width: 0.5 }

.limit {
  display: grid;
  grid-template-columns: 6.5rem minmax(0, 1fr) 2.75rem 3.9rem;
  align-items: center;
  gap: 0.35rem;
  white-space: nowrap;
}

.limit input { width: 100%; margin: 0 }
.reading { font-variant-numeric: tabular-nums; text-align: end }
.badge { justify-content: center; width: 100% }

/* It never wraps, so that a change of figures can't move a slider under the pointer. */
.ruling { display: grid; grid-template-columns: auto auto; justify-content: space-between; align-items: baseline; margin: 0; white-space: nowrap }
.ruling svg { display: inline; width: 0.9em; height: 0.9em; margin-inline-end: 0.35em; vertical-align: -0.1em }

@media (max-width: 23.5rem) {
  .ruling { grid-template-columns: auto }
}
