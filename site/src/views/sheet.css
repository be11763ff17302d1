.sheet { position: relative; user-select: none }

svg { display: block; width: 100% }

.backdrop { will-change: transform }

#map {
  position: absolute;
  inset: 0;
  cursor: crosshair;
  touch-action: none;
  outline-offset: -2px;
}

#map:not(:focus-visible) { outline: none }
