.bank { display: grid; grid-template-rows: repeat(4, 1fr) auto; }

.drive {
  display: grid;
  grid-template: "reels name activity switch" "reels doing doing doing" "reels tape tape tape" / 6.2rem auto minmax(0, 1fr) auto;
  gap: 0.1rem 0.7rem;
  align-content: center;
  align-items: center;
  padding: 0.4rem 0.85rem;
  border-bottom: 1px solid var(--line);
}

h2 { grid-area: name; margin: 0; font-size: 0.92rem; }
input { grid-area: switch; margin: 0; }
.tape { grid-area: tape; }
.activity { grid-area: activity; color: color-mix(in oklab, var(--doing) 80%, white); font-size: 0.8rem; font-weight: 600; }
.doing-idle .activity { color: var(--muted-foreground); }
.doing-off .activity { color: var(--alarm); }
.doing-off { background: repeating-linear-gradient(-45deg, transparent 0 8px, rgb(255 107 107 / 0.05) 8px 16px); }

.doing {
  grid-area: doing;
  margin: 0;
  overflow: hidden;
  color: var(--muted-foreground);
  font-size: 0.82rem;
  text-overflow: ellipsis;
  white-space: nowrap;
}

.reels { grid-area: reels; width: 100%; }
.flange { fill: var(--well); stroke: var(--metal); }
.pack { fill: #70503e; stroke: #93694f; }
.hub { fill: var(--tint); }
.spokes { stroke: var(--on-bright); stroke-width: 2.5; stroke-linecap: round; }
.ribbon { fill: none; stroke: #93694f; stroke-width: 1.5; }
.read-head { fill: var(--doing); }
.bare .pack, .bare .ribbon { display: none; }
.bare .hub { fill: var(--metal); }

@media (max-width: 40rem) {
  .drive { grid-template-columns: 4.2rem auto minmax(0, 1fr) auto; }
}
