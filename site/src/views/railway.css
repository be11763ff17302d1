path { fill: none; stroke-linejoin: round }

.earthwork { fill: var(--work); fill-opacity: 0.7 }
.structure { stroke: var(--work) }
.structure.viaduct { stroke-width: 11 }
.structure.tunnel { stroke-width: 4; stroke-dasharray: 4 3 }

.track { stroke: var(--ink); stroke-width: 4; stroke-linecap: round }
.sleepers { stroke: var(--paper); stroke-width: 1.8; stroke-dasharray: 8 8 }
.sleepers.level { stroke: var(--level); stroke-dasharray: none }

.peg { fill: var(--paper); stroke: var(--ink); stroke-width: 1.8 }
.peg.selected { r: 7px; fill: #2f74d0; stroke: var(--paper); stroke-width: 2.5 }

.buffer rect { fill: var(--level); stroke: var(--ink); stroke-width: 1.6 }
.buffer text { font: bold 10px var(--font-sans); fill: var(--ink); text-anchor: middle; dominant-baseline: central }

.fault { fill: rgb(220 20 20 / 0.18); stroke: #d11414; stroke-width: 3 }

@media (max-width: 46rem) {
  .track { stroke-width: 6 }
  .sleepers { stroke-width: 2.6 }
  .peg { r: 8px; stroke-width: 2.5 }
  .peg.selected { r: 11px }
  .buffer > * { scale: 1.4 }
}
