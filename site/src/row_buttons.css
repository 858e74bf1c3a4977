.urgency { min-height: 1.6rem; padding-block: 0; }
.urgency[aria-pressed="true"] { background: var(--pressed, var(--reading)); color: var(--on-bright); }
