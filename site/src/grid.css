.band { fill: var(--line); opacity: 0.07; }
.ruling { stroke: var(--ink); opacity: 0.07; }
.ruling.hour { opacity: 0.25; }
.time { font: 11px var(--font-sans); fill: var(--faint-ink); text-anchor: middle; }
.time.hour { font-weight: bold; font-size: 12px; fill: var(--ink); }
.station { font: bold 12px var(--font-sans); fill: var(--line); text-anchor: end; }
.run { fill: none; stroke: var(--line); stroke-width: 1.2; opacity: 0.55; }
.run.roomy { stroke-width: 4.6; }
.gap { fill: none; stroke: var(--paper); stroke-width: 2.2; }
