@import "stet/look";

@palette { color: #5b8def; gray: cool; buttons: ink }

:root {
  --font-mono: ui-monospace, "SF Mono", Menlo, Consolas, "Liberation Mono", monospace;
  --spacing: 3.5px;
  --panel: #151a25;
  --well: #0b0e15;
  --line: #272f41;
  --alarm: #ff6b6b;
  --reading: #86dd6c;
  --writing: #3ed3dc;
  --winding: #7c87a8;
  --changing: #ff9a45;
  --held: #b4bedb;
}

/* Stet's own parts take on the console's blue grays. */
:root, .dark {
  --background: light-dark(white, #151a25);
  --card: light-dark(white, #151a25);
  --popover: light-dark(white, #1b2130);
  --muted: light-dark(#f4f5f7, #232a3a);
  --secondary: light-dark(#f4f5f7, #232a3a);
  --accent: light-dark(#f4f5f7, #262e40);
  --border: light-dark(#e2e4e9, #272f41);
}

html, body { background: #0d1018; }

/* A tint says whose data something is, and `--doing` says what a drive is up to. */
.tint-argus { --tint: #6ea8ff; }
.tint-boreas { --tint: #b896ff; }
.tint-calypso { --tint: #f7b2de; }
.tint-delphi { --tint: #e8cd6d; }
.tint-new { --tint: var(--writing); }
.doing-reading { --doing: var(--reading); }
.doing-writing { --doing: var(--writing); }
.doing-winding { --doing: var(--winding); }
.doing-changing { --doing: var(--changing); }
.doing-idle { --doing: #343d52; }
.doing-off { --doing: #8a3038; }

.console {
  display: grid;
  grid-template-columns: minmax(0, 1fr);
  gap: 0.75rem;
  max-width: 92rem;
  margin-inline: auto;
  padding: 0.85rem 1.25rem 2rem;
  background: none;
  font-variant-numeric: tabular-nums;
}

.panel { min-width: 0; border: 1px solid var(--line); border-radius: 12px; background: var(--panel); }

.caption { margin: 0; padding: 0.4rem 0.85rem; color: var(--muted-foreground); font-size: 0.85rem; }

/* One entry in a legend. */
.key { color: var(--muted-foreground); font-size: 0.8rem; }
.key::before {
  content: "";
  display: inline-block;
  width: 0.6rem;
  height: 0.6rem;
  margin-inline-end: 0.35rem;
  border-radius: 2px;
  background: var(--doing);
}

/* A cartridge's label, where it's named in a table or a list. */
.tag { padding: 0.1rem 0.4rem; border: 0; border-radius: 4px; background: var(--tint); color: #14181f; font: 700 0.8rem var(--font-mono); }

.load-order, .job-list { max-height: 100%; margin: 0; padding: 0; border: 0; }
.load-order td, .job-list td, .files td { padding-block: 0.25rem; }
:is(.load-order, .job-list) tr > :first-child { padding-inline-start: 0.85rem; }
:is(.load-order, .job-list) td:last-child { padding-inline-end: 0.85rem; }

/* A column of buttons grows to hold them, since they're wider on a touch screen. */
:is(.load-order, .job-list, .files) tr > :last-child { max-width: none; }

/* A narrow table drops its tapes, and then its turns and counts, so that Rush stays in reach. */
@container (max-width: 52rem) {
  .load-order tr > :nth-child(3) { display: none; }
}

@container (max-width: 42rem) {
  .load-order tr > :is(:nth-child(1), :nth-child(4)) { display: none; }
  .load-order tr > * { padding-inline: 0.2rem; font-size: 0.8rem; }
  .load-order td:last-child { padding-inline-end: 0.3rem; }
}

/* The list of jobs closes up where its panel is narrow, and on a phone gives each job two lines. */
@media (max-width: 76rem) {
  .job-list tr > * { padding-inline: 0.25rem; font-size: 0.8rem; }
  .job-list td:last-child button { padding-inline: 0.5rem; }
}

@media (max-width: 40rem) {
  .job-list { scroll-padding-top: 4rem; }
  .job-list :is(table, thead, tbody) { display: block; }
  .job-list thead { position: sticky; top: 0; z-index: 1; background: var(--panel); }
  .job-list tr {
    display: grid;
    grid-template:
      "job physicist answered wait     rush"
      "job wanted    expected expected rush" / 2.7rem minmax(0, 1fr) 4.9rem 3.3rem 3.7rem;
    align-items: center;
    padding: 0.3rem 0.4rem;
    border-bottom: 1px solid var(--line);
  }
  .job-list tr > :is(th, td):nth-child(n) { width: auto; min-width: 0; height: auto; padding: 0; border: 0; box-shadow: none; }
  .job-list tr > :nth-child(1) { grid-area: job; justify-self: center; }
  .job-list tr > :nth-child(4) { grid-area: wanted; }
  .job-list tr > :nth-child(6) { grid-area: expected; justify-self: end; }
  .job-list tr > :nth-child(7) { grid-area: rush; justify-self: end; }
  .job-list tr > td:only-child { grid-column: 1 / -1; margin-block: 2rem; }
}

dialog.inspector { width: min(32rem, 100vw); max-width: none; }
dialog.inspector::backdrop { background: rgb(0 0 0 / 0.2); backdrop-filter: none; }

/* On a phone a cartridge's files close up, so that each Request is in view beside its file. */
@media (max-width: 40rem) {
  .files tr > * { font-size: 0.8rem; }
  .files tr > :is(th, td):nth-child(n + 2) { width: auto; min-width: 0; padding-inline: 0.5rem 0; }
  .files th * { white-space: normal; text-align: start; }
  .files td button { padding-inline: 0.5rem; }
}

dialog.help { width: min(42rem, 100vw - 1.5rem); max-width: none; }
dialog.report { width: min(72rem, 100vw - 1.5rem); max-width: none; }

/* The report has many columns, so their headings wrap and leave the room to each try's name. */
@media (width > 40rem) {
  .tries th, .tries th * { white-space: normal; }
  .tries tr > :not(:first-child) { padding-inline: 0.6rem 0; }
  .tries th:not(:first-child) * { text-align: end; }
  .tries tr > :first-child { width: 20%; min-width: 9rem; }
}

/* The papers scroll inside a fixed height, so that the page doesn't jump as the queue changes. Nor
   may the browser scroll it to follow one of their rows. */
.papers { position: relative; display: grid; grid-template-rows: auto minmax(0, 1fr); min-height: 26rem; overflow: hidden; overflow-anchor: none; contain: size; }
.papers [role="tablist"] { margin: 0; padding-inline: 0.85rem; }
.papers .hint { position: absolute; top: 0.5rem; right: 0.85rem; margin: 0; color: var(--muted-foreground); font-size: 0.8rem; }
.papers [role="tabpanel"] { margin: 0; padding: 0; overflow: auto; container-type: inline-size; }

/* Chromium restyles all that's in a container on every frame, which is too slow with many jobs. */
.papers [role="tabpanel"]:has(> .jobs) { container-type: normal; }

.floor { display: grid; grid-template-columns: minmax(0, 58fr) minmax(0, 46fr) minmax(0, 19fr); gap: 0.75rem; }
.desk { display: grid; grid-template-columns: minmax(0, 1fr) 22rem; gap: 0.75rem; }

@media (max-width: 62rem) {
  .console { padding-inline: 0.6rem; }
  .floor { grid-template-columns: minmax(0, 1fr) 12rem; }
  .floor > :first-child { grid-column: 1 / -1; }
  .desk { grid-template-columns: minmax(0, 1fr); }
}

@media (max-width: 40rem) {
  .floor { grid-template-columns: minmax(0, 1fr); }
}
