.jobs { display: grid; grid-template-rows: auto minmax(0, 1fr); height: 100%; }
header { display: flex; flex-wrap: wrap; gap: 0.2rem 1rem; align-items: center; justify-content: space-between; padding: 0.4rem 0.85rem; font-size: 0.8rem; }
p { margin: 0; color: var(--muted-foreground); }
label { font-size: inherit; }

/* These keep their width, so that the columns hold still as the clock runs. */
.wanted { display: inline-flex; gap: 0.3rem; min-width: 5rem; }
.expected { display: inline-block; min-width: 7.2em; }
.expected.done { color: var(--muted-foreground); }
.pages { padding: 0 0.85rem 0.4rem; }

.orders { display: inline-flex; gap: 0.3rem; }
.hold { --pressed: var(--held); }
@media (max-width: 40rem) {
  .orders { flex-direction: column; }
}
