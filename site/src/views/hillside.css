/* The legs before and after the train's show only as faint rails. */
.scenery, .rail { transition: opacity 0.7s }
.hillside:not(.current) .scenery { opacity: 0 }
.hillside:not(.current) .rail { opacity: 0.25 }

.rail { fill: none; stroke: var(--ink); stroke-width: 0.6 }
.soil { fill: #dcb877; stroke: #9a9a4e; stroke-width: 0.7 }
.earth { fill: color-mix(in srgb, var(--work) 45%, #d9bd94) }
.bore { fill: #5c4a68 }
.trestle { fill: none; stroke: var(--work); stroke-width: 0.5; stroke-linejoin: round }
.buffer-stop { fill: var(--level); stroke: var(--ink); stroke-width: 0.35 }

.cactus { fill: none; stroke: #4d7d45; stroke-width: 1.1; stroke-linecap: round; stroke-linejoin: round }
.llama { fill: var(--paper); stroke: #7a5c3a; stroke-width: 0.2 }
.tuft { stroke: #a58a45; stroke-width: 0.3 }
