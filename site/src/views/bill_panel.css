.bill { font-variant-numeric: tabular-nums }

.bill :global([role="tablist"]) { border: 0; box-shadow: none; margin: 0 }
.bill :global([role="tab"]) { min-height: 0; height: auto; padding-block: 0.2rem }

.items { margin: 0; padding: 0 }
.items :global(tr) { --row-background: var(--card) }
.items :global(th) { background: var(--card) }
.items :global(:is(th, td)) { height: auto; padding: 0.2rem 0.25rem; white-space: nowrap }

.key::before {
  content: "";
  display: inline-block;
  width: 0.7em;
  height: 0.7em;
  margin-inline-end: 0.4em;
  border-radius: 2px;
  background: var(--work);
}

.total {
  display: flex;
  justify-content: space-between;
  margin: 0;
  padding: 0.3rem 0.25rem 0;
  border-top: 3px double var(--muted-foreground);
  font-size: 1rem;
}
