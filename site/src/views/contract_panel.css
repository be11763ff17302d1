.terms { display: grid; gap: 0.3rem; margin: 0; padding: 0; list-style: none }

li { display: flex; align-items: center; gap: 0.5rem; margin: 0 }
.demand { flex: 1 }
.met .demand { font-weight: 600 }

.star { display: inline-flex; color: var(--muted-foreground) }
.star :global(svg) { width: 1.15rem; height: 1.15rem; stroke-width: 1.5 }
.star.earned { color: #a86d00 }
.star.earned :global(svg) { fill: var(--level) }

.stars { display: inline-flex }
.stars .star :global(svg) { width: 0.7rem; height: 0.7rem }
