ol { display: grid; gap: 0.3rem; margin: 0; padding: 0.7rem 0.85rem; font-size: 0.88rem; list-style: none; }
li { display: flex; gap: 0.8rem; align-items: baseline; margin: 0; padding: 0.15rem 0.6rem; border-inline-start: 3px solid; }
time { color: var(--muted-foreground); font: 0.8rem var(--font-mono); }
