.timeline { padding: 0.6rem 0.85rem; }
header { display: flex; flex-wrap: wrap; align-items: center; gap: 0.4rem 1.5rem; margin-bottom: 0.6rem; }
h2 { margin: 0; font-size: 0.95rem; }
.legend { display: flex; flex: 1 1 18rem; flex-wrap: wrap; gap: 0 0.9rem; }
.segmented button { min-height: 1.6rem; padding-block: 0; font-size: 0.8rem; }

.tracks { display: grid; grid-template-columns: 4.2rem minmax(0, 1fr); gap: 0.25rem 0; align-items: center; padding-inline-end: 0.5rem; font-size: 0.82rem; }
small { display: block; color: var(--muted-foreground); }
svg { width: 100%; border-radius: 3px; background: var(--well); }
.track { height: 1.2rem; }
.track path { fill: var(--doing); }
.curve { height: 3.2rem; }
.curve path { fill: currentColor; fill-opacity: 0.25; stroke: currentColor; stroke-width: 1.5; vector-effect: non-scaling-stroke; }
.fill { color: var(--writing); }
.waiting { color: var(--reading); }

.axis { position: relative; grid-column: 2; height: 1.1rem; }
time { position: absolute; translate: -50%; color: var(--muted-foreground); font-size: 0.75rem; }
