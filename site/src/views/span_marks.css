path { pointer-events: none }

.arrow { fill: var(--ruling); stroke: var(--paper); stroke-width: 1.5; stroke-linejoin: round }

/* The track and its pegs show through. */
.span { stroke: var(--ruling); stroke-width: 14; opacity: 0.5 }

.probe-mark .arrow { fill: var(--probe) }
.probe-mark .span { stroke: var(--probe) }

@media (max-width: 46rem) {
  .span { stroke-width: 22 }
  .span + g .arrow { scale: 2 }
}
