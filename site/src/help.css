.help { width: min(42rem, 100vw - 1.5rem); max-width: none; }
h2, h3, p, ul { margin: 0; }
h3 { font-size: 1rem; }
p, ul { font-size: 0.92rem; }
