.layer {
  stroke: rgb(122 74 36 / 0.42);
  stroke-width: 0.6;
  stroke-linejoin: round;
}

.layer.index {
  stroke: rgb(122 74 36 / 0.7);
  stroke-width: 1.2;
}

.shadow { fill: rgb(70 40 70 / 0.03) }

text {
  font: italic 10px var(--font-heading);
  fill: #5e3718;
  stroke: rgb(246 232 200 / 0.8);
  stroke-width: 3;
  stroke-linejoin: round;
  paint-order: stroke;
  text-anchor: middle;
  dominant-baseline: central;
}

.water { fill: none; stroke: #72aed0; stroke-width: 1.4; stroke-linejoin: round }
.river { stroke-width: 7 }
.tree { fill: #7fa866; stroke: #5d8a4d; stroke-width: 0.7 }

.scale rect { fill: var(--paper) }
.scale path { fill: none; stroke: var(--ink) }
.scale text { font-size: 11px; stroke: none }
