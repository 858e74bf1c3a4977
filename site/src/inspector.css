.inspector { width: min(32rem, 100vw); max-width: none; }
.inspector::backdrop { background: rgb(0 0 0 / 0.2); backdrop-filter: none; }

h2, p, ul { margin: 0; }
h2 .tag { font-size: 1.1rem; }
.readers { color: var(--tint); }
button { min-height: 1.6rem; padding-block: 0; }

/* On a phone the files close up, so that each Request is in view beside its file. The data table
   draws the rows, so their rules are global, and a column is picked as in load_order.css. */
@media (max-width: 40rem) {
  .files :global(tr > *) { font-size: 0.8rem; }
  .files :global(tr > :not(th[aria-label="File"], td[data-label="File"])) { width: auto; min-width: 0; padding-inline: 0.5rem 0; }
  .files :global(th *) { white-space: normal; text-align: start; }
  .files button { padding-inline: 0.5rem; }
}
