.shielded { display: contents }

/* It's wide enough for a finger's second tap. A dialog or a toast that's still there is above it. */
.shield { position: fixed; z-index: 100; width: 4rem; height: 4rem; translate: -50% -50% }
