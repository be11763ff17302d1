/* On a wide screen, the board is as large as it can be without scrolling. */
main {
  --sidebar: 22.5rem;
  --strip-height: 9.75rem;
  max-width: max(68rem, (100dvh - 18rem) * 1000 / 580 + var(--sidebar) + 3rem);
  margin-inline: auto;
  padding: 0 1rem 0.75rem;
}

header {
  display: flex;
  flex-wrap: wrap;
  align-items: center;
  gap: 0.25rem 2rem;
  min-height: 3.75rem;
}

header :global([role="tablist"]) { border: 0; box-shadow: none; margin: 0 }

h1 { margin: 0; font-size: 1.75rem; color: var(--primary-text) }
h1 em { font-size: 0.75em; font-weight: normal }

.workspace {
  display: grid;
  grid-template-columns: minmax(0, 1fr) var(--sidebar);
  align-items: start;
  gap: 1rem;
  margin: 0;
  padding: 0;
}

.board, aside {
  overflow: hidden;
  border: 1px solid var(--border);
  border-radius: 0.6rem;
  background: var(--card);
  box-shadow: 0 2px 12px rgb(60 35 10 / 0.12);
}

aside :global(section) { display: grid; grid-template-columns: minmax(0, 1fr); gap: 0.4rem; padding: 0.7rem 1rem }
aside :global(section + section) { border-top: 1px solid var(--border) }
aside :global(section > header) { display: flex; align-items: baseline; justify-content: space-between }
aside :global(h2) { margin: 0; font-size: 1.15rem }

@media (max-width: 66rem) {
  .workspace { grid-template-columns: minmax(0, 1fr) }
}

@media (max-width: 46rem) {
  main { --strip-height: 7.5rem; padding: 0.5rem }
  header { gap: 0; margin-bottom: 0.5rem }
  header :global([role="tablist"]) { order: 1; width: 100%; justify-content: space-around }
  header :global([role="tab"]) { flex-direction: column; gap: 0; height: auto; padding-block: 0.2rem 0.4rem }
  h1 { font-size: 1.3rem }
}
