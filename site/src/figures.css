.figures { display: grid; grid-template-columns: 4fr repeat(5, 1fr); margin: 0; }
.figures > div { display: grid; grid-template-columns: minmax(0, 1fr); gap: 0; padding: 0.55rem 0.85rem; white-space: nowrap; }
.figures > div + div { border-inline-start: 1px solid var(--line); }
dt, .theirs { margin: 0; color: var(--muted-foreground); font-size: 0.8rem; }
.ours { margin: 0; font-size: 1.55rem; font-weight: 700; line-height: 1.2; }
.alarming .ours { color: var(--alarm); }

.figures > .moving { grid-template-columns: 8rem minmax(0, 1fr); }
.moving dt, .moving .ours, .moving .theirs { grid-column: 1; }
.moving .ours { color: var(--reading); }
.breakdown { display: grid; grid-area: 1 / 2 / 4; gap: 0.45rem; align-content: center; margin: 0; }
.bar { display: flex; height: 1.15rem; overflow: hidden; border-radius: 5px; background: var(--well); }
.bar span { background: var(--doing); }
ul { display: grid; grid-template-columns: repeat(4, 1fr); gap: 0.1rem 0.5rem; margin: 0; padding: 0; list-style: none; }
li { margin: 0; }
b { color: var(--foreground); }

@media (76rem < width <= 90rem) {
  .figures { grid-template-columns: 2.8fr repeat(5, 1fr); }
  ul { grid-template-columns: repeat(2, 1fr); line-height: 1.2; }
}

@media (max-width: 76rem) {
  .figures { grid-template-columns: repeat(5, 1fr); }
  .figures > .moving { grid-column: 1 / -1; }
  .figures > div + div { border-top: 1px solid var(--line); border-inline-start: 0; }
}

@media (max-width: 50rem) {
  .figures { grid-template-columns: repeat(3, 1fr); }
  .figures > :last-child { grid-column: span 2; }
}

@media (max-width: 40rem) {
  .figures, ul { grid-template-columns: repeat(2, 1fr); }
  .figures > .moving { grid-template-columns: 7rem minmax(0, 1fr); }
}
