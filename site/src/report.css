h2, p { margin: 0; }
h2 { font-size: 1.45rem; }
small { display: block; color: var(--muted-foreground); white-space: normal; }
hgroup { outline: none; }
