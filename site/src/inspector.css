h2, p, ul { margin: 0; }
h2 .tag { font-size: 1.1rem; }
.readers { color: var(--tint); }
button { min-height: 1.6rem; padding-block: 0; }
