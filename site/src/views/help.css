.help { width: min(40rem, 100vw - 2rem); max-width: none }

h2 { font-size: 1.5rem; outline: none }
p { color: var(--foreground) }
