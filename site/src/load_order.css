.standing { display: inline-block; min-width: 5.5rem; color: var(--muted-foreground); }
.standing.ready { color: var(--foreground); }
.standing.high, .standing.rushed { color: var(--reading); }
.standing.held { color: var(--held); }
.standing.overdue { color: var(--alarm); font-weight: 600; }
.standing.coming { color: var(--changing); }
@media (max-width: 40rem) {
  .standing { min-width: 0; white-space: normal; }
}

.order { min-height: 1.6rem; padding-block: 0; }
.order[aria-pressed="true"] { background: var(--pressed, var(--reading)); color: #14181f; }
.tape { min-width: max(8rem, 100cqw - 44rem); }
