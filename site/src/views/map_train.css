.body { stroke: var(--ink); stroke-width: 1.3 }
.car .body { fill: var(--paper) }
.engine .body { fill: var(--paint) }
.hold { fill: var(--wagon) }
.cab { fill: var(--ink) }
circle { fill: var(--ink); stroke: var(--level) }
