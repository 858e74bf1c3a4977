.slider { grid-template-columns: 1fr auto; gap: 0; margin-top: 0.4rem; font-size: inherit; }
.slider span { grid-area: 1 / 1; }
.slider b { grid-area: 1 / 2; }
.slider input, .slider small { grid-column: 1 / -1; width: 100%; margin: 0; }
.slider small { font-size: 0.77rem; line-height: 1.3; }

/* It fades when it's disabled for a reason of its own, and not with the whole panel. */
:global(fieldset fieldset:disabled) :is(span, b, small) { opacity: 0.45; }
