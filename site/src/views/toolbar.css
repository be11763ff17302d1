.tools { display: flex; margin-inline-start: auto }

.tools > button { padding-inline: 0.6rem }

/* A phone has room only for the icons, but a screen reader still gets the words. */
@media (max-width: 46rem) {
  .tools > button { min-width: 0; padding-inline: 0.5rem }
  span { position: absolute; width: 1px; overflow: hidden; clip-path: inset(50%) }
}
