.controls { padding: 0.5rem 0.85rem 0.85rem; font-size: 0.88rem; }
header { display: flex; align-items: center; justify-content: space-between; margin-bottom: 0.4rem; }
h2 { margin: 0; font-size: 0.95rem; }
fieldset { display: grid; gap: 0.3rem; min-width: 0; margin: 0; padding: 0; border: 0; }
fieldset fieldset:disabled .experiment { opacity: 0.45; }

.choice { display: flex; align-items: center; justify-content: space-between; }
.choice .segmented { width: 15rem; }
.choice .experiment-wait + .segmented { width: 11.5rem; }
.choice button { flex: auto; min-height: 1.6rem; padding: 0 0.4rem; font-size: 0.8rem; }
.experiment { color: var(--tint); font-weight: 600; }
.experiment-wait { margin-inline: auto 0.5rem; color: var(--muted-foreground); font-size: 0.8rem; white-space: nowrap; }
