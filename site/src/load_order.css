.standing { display: inline-block; min-width: 5.5rem; color: var(--muted-foreground); }
.standing.ready { color: var(--foreground); }
.standing.high, .standing.rushed { color: var(--reading); }
.standing.held { color: var(--held); }
.standing.overdue { color: var(--alarm); font-weight: 600; }
.standing.coming { color: var(--changing); }
@media (max-width: 40rem) {
  .standing { min-width: 0; white-space: normal; }
}

.tape { min-width: max(8rem, 100cqw - 44rem); }

/* The data table draws the rows, so their rules are global. It puts each column's heading in the
   `aria-label` of its th and the `data-label` of its tds, and a column is picked by that. */
.load-order :global(tr > :first-child) { padding-inline-start: 0.85rem; }
.load-order :global(td:last-child) { padding-inline-end: 0.85rem; }

/* A narrow table drops its tapes, and then its turns and counts, so that Rush stays in reach. */
@container (max-width: 52rem) {
  .load-order :global(:is(th[aria-label="Wanted files"], td[data-label="Wanted files"])) { display: none; }
}

@container (max-width: 42rem) {
  .load-order :global(:is(th[aria-label="Turn"], td[data-label="Turn"])),
  .load-order :global(:is(th[aria-label="Requests"], td[data-label="Requests"])) { display: none; }
  .load-order :global(tr > *) { padding-inline: 0.2rem; font-size: 0.8rem; }
  .load-order :global(td:last-child) { padding-inline-end: 0.3rem; }
}
