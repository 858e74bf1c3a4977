.tank { display: grid; grid-template-rows: 1fr auto; }
svg { display: block; width: 100%; margin: auto; }
.fill { border-top: 1px solid var(--line); color: var(--foreground); text-align: center; white-space: nowrap; }
.losing { border-color: var(--alarm); }
.losing .fill { color: var(--alarm); font-weight: 600; }

.ring, .feed { fill: none; stroke: var(--metal); stroke-width: 3; }
.detector { fill: var(--metal); }
.on .ring { stroke: color-mix(in oklab, var(--writing) 45%, var(--panel)); }
.on .feed { stroke: var(--writing); stroke-dasharray: 3 3; }
.on .detector { fill: var(--writing); }
.bunch { fill: white; filter: drop-shadow(0 0 4px var(--writing)); }
.beam, .title { fill: var(--foreground); font-size: 13px; font-weight: 600; }
.beam, .countdown { text-anchor: middle; }
.countdown, .level text { fill: var(--muted-foreground); font-size: 11.5px; }

.glass { fill: var(--well); stroke: var(--metal); }
.run { fill: color-mix(in oklab, var(--writing) 70%, var(--well)); stroke: var(--well); }
.copied { fill: white; stroke: var(--well); }
.level line { stroke: #8792ad; stroke-dasharray: 3 3; }
.called line { stroke: white; }
.called text { fill: var(--writing); font-weight: 700; }

@media (max-width: 40rem) {
  svg { max-width: 12rem; }
}

@media (prefers-reduced-motion: no-preference) {
  .layer { transition: translate 0.15s ease-in; }
}

@media (prefers-reduced-motion: reduce) {
  .bunch { display: none; }
}
