.hall { display: grid; grid-template-rows: 1fr auto; }
svg { display: block; width: 100%; align-self: center; user-select: none; }
text { text-anchor: middle; }

.row-name { fill: var(--tint); font-size: 12.5px; font-weight: 600; text-anchor: start; }
.recess { fill: var(--well); stroke: var(--line); }
.housing { fill: #222a3a; stroke: var(--metal); }
.bay-number { fill: #66728e; font-size: 20px; font-weight: 700; }
.lamp { fill: var(--doing); }
.cable { stroke: var(--doing); stroke-width: 3; }

.case { fill: color-mix(in oklab, var(--tint) 26%, var(--well)); }
.handle { cursor: pointer; outline: none; }
.handle:is(:hover, :focus-visible) .case,
svg:has(.carried:focus-visible) .gripper .case { stroke: white; stroke-width: 2.5; }
.sticker { fill: rgb(0 0 0 / 0.35); }
.name { fill: #b9c2d6; font: 700 10.5px var(--font-mono); }
.ridges { stroke: rgb(0 0 0 / 0.28); stroke-width: 1.5; }
.gauge { fill: rgb(0 0 0 / 0.5); }
.gauge-fill { fill: white; }
.lit .case { fill: var(--tint); }
.lit .sticker { fill: #f6f3ea; }
.lit .name { fill: var(--on-bright); }
.count-disc { fill: #0b0e14; stroke: white; stroke-width: 1.3; }
.count { fill: white; font-size: 10px; font-weight: 700; }
.overdue .count-disc { fill: #d92d35; }
.overdue .case { stroke: var(--alarm); stroke-width: 2.5; }

.rail { stroke: var(--metal); stroke-width: 3; stroke-linecap: round; }
.robot, .mast { pointer-events: none; }
.mast { fill: #aab3c5; opacity: 0.8; }
.truck { fill: var(--changing); }
.fingers { fill: none; stroke: var(--changing); stroke-width: 4; stroke-linecap: round; stroke-linejoin: round; }
.eye { fill: var(--on-bright); }

.robot-status {
  display: flex;
  gap: 0.6rem;
  margin: 0;
  padding: 0.4rem 0.85rem;
  border-top: 1px solid var(--line);
  font-size: 0.85rem;
}
.robot-status b { color: var(--changing); }

@media (max-width: 40rem) {
  .robot-status { min-height: 3.4rem; align-items: center; }
}
