.jobs { display: grid; grid-template-rows: auto minmax(0, 1fr); height: 100%; }
header { display: flex; flex-wrap: wrap; gap: 0.2rem 1rem; align-items: center; justify-content: space-between; padding: 0.4rem 0.85rem; font-size: 0.8rem; }
p { margin: 0; color: var(--muted-foreground); }
label { font-size: inherit; }

/* These keep their width, so that the columns hold still as the clock runs. */
.wanted { display: inline-flex; gap: 0.3rem; min-width: 5rem; }
.expected { display: inline-block; min-width: 7.2em; }
.expected.done { color: var(--muted-foreground); }
.pages { padding: 0 0.85rem 0.4rem; }

.urgencies { display: inline-flex; gap: 0.3rem; }
.hold { --pressed: var(--held); }

/* The data table draws the rows, so their rules are global. They close up where the panel is narrow. */
@media (max-width: 76rem) {
  .job-list :global(tr > *) { padding-inline: 0.25rem; font-size: 0.8rem; }
  .urgencies :global(button) { padding-inline: 0.5rem; }
}

@media (width > 40rem) {
  .job-list :global(tr > :first-child) { padding-inline-start: 0.85rem; }
  .job-list :global(td:last-child) { padding-inline-end: 0.85rem; }
}

/* On a phone each job has two lines. A column is picked by its heading, as in load_order.css. */
@media (max-width: 40rem) {
  .urgencies { flex-direction: column; }
  .job-list { scroll-padding-top: 4rem; }
  .job-list :global(:is(table, thead, tbody)) { display: block; }
  .job-list :global(thead) { position: sticky; top: 0; z-index: 1; background: var(--panel); }
  .job-list :global(tr) {
    display: grid;
    grid-template:
      "job physicist answered wait     buttons"
      "job wanted    expected expected buttons" / 2.7rem minmax(0, 1fr) 4.9rem 3.3rem 3.7rem;
    align-items: center;
    padding: 0.3rem 0.4rem;
    border-bottom: 1px solid var(--line);
  }
  .job-list :global(tr > *) { width: auto; min-width: 0; height: auto; padding: 0; border: 0; box-shadow: none; }
  .job-list :global(:is(th[aria-label="Job"], td[data-label="Job"])) { grid-area: job; justify-self: center; }
  .job-list :global(:is(th[aria-label="Physicist"], td[data-label="Physicist"])) { grid-area: physicist; }
  .job-list :global(:is(th[aria-label="Answered"], td[data-label="Answered"])) { grid-area: answered; }
  .job-list :global(:is(th[aria-label="Still wants"], td[data-label="Still wants"])) { grid-area: wanted; }
  .job-list :global(:is(th[aria-label="Wait"], td[data-label="Wait"])) { grid-area: wait; }
  .job-list :global(:is(th[aria-label="Expected"], td[data-label="Expected"])) { grid-area: expected; justify-self: end; }
  .job-list :global(:is(th[aria-label="Rush or hold"], td[data-label="Rush or hold"])) { grid-area: buttons; justify-self: end; }
}
