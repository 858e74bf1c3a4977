.report { width: min(72rem, 100vw - 1.5rem); max-width: none; }
h2, p { margin: 0; }
h2 { font-size: 1.45rem; }
small { display: block; color: var(--muted-foreground); white-space: normal; }
hgroup { outline: none; }

/* There are many columns, so their headings wrap and leave the room to each try's name. The data
   table draws the rows, so their rules are global, and a column is picked as in load_order.css. */
@media (width > 40rem) {
  .tries :global(th), .tries :global(th *) { white-space: normal; }
  .tries :global(:is(th[aria-label="Shift"], td[data-label="Shift"])) { width: 20%; min-width: 9rem; }
  .tries :global(tr > :not(th[aria-label="Shift"], td[data-label="Shift"])) { padding-inline: 0.6rem 0; }
  .tries :global(th:not([aria-label="Shift"]) *) { text-align: end; }
}
