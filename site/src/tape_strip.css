.strip { display: block; width: 100%; height: 20px; overflow: visible; }
.tape { fill: #3a2f2b; }
.bare .tape { fill: var(--well); }
.mark { fill: var(--tint); stroke: var(--panel); vector-effect: non-scaling-stroke; }
.overdue { fill: #f0383f; transform: scaleY(1.5); transform-origin: 0 10px; }
.dead { fill: #6b7280; }
.head { stroke: white; stroke-width: 2.5; stroke-linecap: round; vector-effect: non-scaling-stroke; }
