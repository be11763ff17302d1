path { pointer-events: none }

/* The track and its pegs show through. */
.span { opacity: 0.5 }

.arrow { fill: var(--ruling); stroke: var(--paper); stroke-width: 1.5; stroke-linejoin: round }
.ruling-mark .span { stroke: var(--ruling); stroke-width: 14 }

@media (max-width: 46rem) {
  .ruling-mark .span { stroke-width: 22 }
  .ruling-mark .arrow { scale: 2 }
}
