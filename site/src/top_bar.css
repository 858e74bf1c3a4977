.top-bar { display: flex; flex-wrap: wrap; align-items: center; justify-content: space-between; gap: 0.6rem 1.5rem; }
h1 { margin: 0; font-size: 1.35rem; letter-spacing: -0.01em; }
hgroup p { margin: 0; color: var(--muted-foreground); font-size: 0.82rem; }
.transport { display: flex; flex-wrap: wrap; align-items: center; gap: 0.5rem; }
.clock { margin-inline-end: 0.3rem; font: 700 1.3rem var(--font-mono); }
.play { min-width: 5.8rem; }
.shift-controls { display: flex; align-items: center; gap: 0.15rem; }
select { width: auto; }

@media (max-width: 40rem) {
  .transport { gap: 0.5rem 0.3rem; }
  .clock { margin-inline-end: auto; font-size: 1rem; }
  .play { min-width: 5.3rem; padding-inline: 0.5rem; }
  .segmented button { padding-inline: 0.45rem; }
  .shift-controls { flex: 1 1 15rem; }
  select { flex: 1; }
}
