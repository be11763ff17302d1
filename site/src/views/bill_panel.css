.bill { font-variant-numeric: tabular-nums }

.bill :global([role="tablist"]) { border: 0; box-shadow: none; margin: 0 }
.bill :global([role="tab"]) { min-height: 0; height: auto; padding-block: 0.2rem }

.items { container-type: inline-size; margin: 0; padding: 0 }
.items :global(tr) { --row-background: var(--card) }
.items :global(th) { background: var(--card) }
.items :global(:is(th, td)) { height: auto; padding: 0.2rem 0.25rem; white-space: nowrap }

/* If a huge bill leaves too little room, a name gives way, and never a figure. */
.works :global(td:first-child) { white-space: normal; overflow-wrap: anywhere }

/* A narrow phone hasn't room for four columns, so the quantity and its rate go under the name. */
@container (width < 20rem) {
  .works :global(tr) {
    display: grid;
    grid-template: "work work cost" "quantity rate rate" / auto 1fr auto;
    padding-block: 0.2rem;
    border-bottom: 1px solid var(--border);
  }

  .works :global(tr > :is(th, td)) { width: auto; padding-block: 0; border: 0; box-shadow: none }
  .works :global(tr > :nth-child(1)) { grid-area: work }
  .works :global(tr > :nth-child(2)) { grid-area: quantity; padding-inline: 1.35rem 0; color: var(--muted-foreground) }
  .works :global(tr > :nth-child(3)) { grid-area: rate; text-align: start; color: var(--muted-foreground) }
  .works :global(tr > :nth-child(3))::before { content: "× " }
  .works :global(tr > :nth-child(4)) { grid-area: cost }
}

.key::before {
  content: "";
  display: inline-block;
  width: 0.7em;
  height: 0.7em;
  margin-inline-end: 0.4em;
  border-radius: 2px;
  background: var(--work);
}

.total {
  display: flex;
  justify-content: space-between;
  margin: 0;
  padding: 0.3rem 0.25rem 0;
  border-top: 3px double var(--muted-foreground);
  font-size: 1rem;
}
