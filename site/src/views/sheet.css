.sheet { position: relative; user-select: none }

svg { display: block; width: 100% }

.backdrop { will-change: transform }

#map {
  position: absolute;
  inset: 0;
  cursor: crosshair;
  touch-action: none;
  outline-offset: -2px;
}

#map:not(:focus-visible) { outline: none }

/* In their usual corner, they'd cover a station. */
.sheet :global(.zoomable-buttons) { inset: 0.4rem auto auto 0.4rem }
