@import "stet/look";

@palette { color: #5b8def; gray: cool; buttons: ink }

:root {
  --font-mono: ui-monospace, "SF Mono", Menlo, Consolas, "Liberation Mono", monospace;
  --spacing: 3.5px;
  --panel: #151a25;
  --well: #0b0e15;
  --line: #272f41;
  --metal: #39445c;
  --on-bright: #14181f; /* Text and marks on a tint, or on any other bright color. */
  --alarm: #ff6b6b;
  --reading: #86dd6c;
  --writing: #3ed3dc;
  --winding: #7c87a8;
  --changing: #ff9a45;
  --held: #b4bedb;
}

/* Stet's own parts take on the console's blue grays. */
:root, .dark {
  --background: light-dark(white, var(--panel));
  --card: light-dark(white, var(--panel));
  --popover: light-dark(white, #1b2130);
  --muted: light-dark(#f4f5f7, #232a3a);
  --secondary: light-dark(#f4f5f7, #232a3a);
  --accent: light-dark(#f4f5f7, #262e40);
  --border: light-dark(#e2e4e9, var(--line));
}

html, body { background: #0d1018; }

/* A tint says whose data something is, and `--doing` says what a drive is up to. */
.tint-argus { --tint: #6ea8ff; }
.tint-boreas { --tint: #b896ff; }
.tint-calypso { --tint: #f7b2de; }
.tint-delphi { --tint: #e8cd6d; }
.tint-new { --tint: var(--writing); }
.doing-reading { --doing: var(--reading); }
.doing-writing { --doing: var(--writing); }
.doing-winding { --doing: var(--winding); }
.doing-changing { --doing: var(--changing); }
.doing-idle { --doing: #343d52; }
.doing-off { --doing: #8a3038; }

.console {
  display: grid;
  grid-template-columns: minmax(0, 1fr);
  gap: 0.75rem;
  max-width: 92rem;
  margin-inline: auto;
  padding: 0.85rem 1.25rem 2rem;
  background: none;
  font-variant-numeric: tabular-nums;
}

.panel { min-width: 0; border: 1px solid var(--line); border-radius: 12px; background: var(--panel); }

.caption { margin: 0; padding: 0.4rem 0.85rem; color: var(--muted-foreground); font-size: 0.85rem; }

/* One entry in a legend. */
.key { color: var(--muted-foreground); font-size: 0.8rem; }
.key::before {
  content: "";
  display: inline-block;
  width: 0.6rem;
  height: 0.6rem;
  margin-inline-end: 0.35rem;
  border-radius: 2px;
  background: var(--doing);
}

/* A cartridge's label, where it's named in a table or a list. */
.tag { padding: 0.1rem 0.4rem; border: 0; border-radius: 4px; background: var(--tint); color: var(--on-bright); font: 700 0.8rem var(--font-mono); }

/* What several tables share is here, and the rest of each one's layout is in its panel's sheet. */
.paper-table { max-height: 100%; margin: 0; padding: 0; border: 0; }
.button-rows td { padding-block: 0.25rem; }

/* The buttons end each row. Their column grows to hold them, since they're wider on a touch screen. */
.button-rows tr > :last-child { max-width: none; }

/* The papers scroll inside a fixed height, so that the page doesn't jump as the queue changes. Nor
   may the browser scroll it to follow one of their rows. */
.papers { position: relative; display: grid; grid-template-rows: auto minmax(0, 1fr); min-height: 26rem; overflow: hidden; overflow-anchor: none; contain: size; }
.papers [role="tablist"] { margin: 0; padding-inline: 0.85rem; }
.papers .hint { position: absolute; top: 0.5rem; right: 0.85rem; margin: 0; color: var(--muted-foreground); font-size: 0.8rem; }
.papers [role="tabpanel"] { margin: 0; padding: 0; overflow: auto; container-type: inline-size; }

/* Chromium restyles all that's in a container on every frame, which is too slow with many jobs. */
.papers [role="tabpanel"]:has(> .jobs) { container-type: normal; }

.floor { display: grid; grid-template-columns: minmax(0, 58fr) minmax(0, 46fr) minmax(0, 19fr); gap: 0.75rem; }
.desk { display: grid; grid-template-columns: minmax(0, 1fr) 22rem; gap: 0.75rem; }

@media (max-width: 62rem) {
  .console { padding-inline: 0.6rem; }
  .floor { grid-template-columns: minmax(0, 1fr) 12rem; }
  .floor > :first-child { grid-column: 1 / -1; }
  .desk { grid-template-columns: minmax(0, 1fr); }
}

@media (max-width: 40rem) {
  .floor { grid-template-columns: minmax(0, 1fr); }
}
