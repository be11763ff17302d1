/* Its height is fixed, so that a change of words can't move the map under the pointer. */
.advice {
  display: flex;
  align-items: center;
  gap: 0.5rem;
  height: 3.75rem;
  padding-inline: 1rem 0.75rem;
  outline: none;
}

p { flex: 1; margin: 0; line-height: 1.3 }
strong, span { display: block }
.buttons { display: flex; flex: none; gap: 0.5rem }
[aria-pressed="true"] { background: var(--level); color: var(--ink) }
.pause { min-width: 4.5rem }

@media (max-width: 46rem) {
  .advice { flex-direction: column; align-items: stretch; height: 8.25rem; padding: 0.6rem 0.75rem }
  .buttons > button { flex: 1; padding-inline: 0.5rem }
}
