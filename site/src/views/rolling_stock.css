.iron { fill: var(--iron, #3b322c) }
.brass { fill: var(--level) }
.window { fill: #fdeec2 }
.paint, .planks, .straps { stroke: var(--ink); stroke-width: 0.2 }
.paint { fill: var(--paint) }
.planks { fill: var(--wagon) }
.rod { stroke: #f2ede4; stroke-width: 0.4; stroke-linecap: round }
.wheel { fill: #b9ada0; stroke: var(--ink); stroke-width: 0.3 }
