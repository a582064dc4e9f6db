.vale { fill: #e3e7c5; }
.heath { fill: #e4d9d6; }
.sand { fill: #f3e7c4; }
.water { fill: #b5d5d4; stroke: #fbf7ea; stroke-width: 3; }
.wave { fill: none; stroke: #7fb0b1; stroke-width: 1.3; }
.peak { fill: #d6c6c8; stroke: #a58e9b; stroke-width: 1.3; stroke-linejoin: round; }
.tree { fill: #b3c48d; stroke: #93a872; }
.trunk { stroke: #9c8a66; stroke-width: 2; }
.landmark { fill: #fffaf0; stroke: #6d7f80; stroke-linejoin: round; }
.road { fill: none; stroke: #d5bf91; stroke-width: 9; }
.ruts { fill: none; stroke: #fffaf0; stroke-width: 1.6; stroke-dasharray: 4 4; }
.sleepers {
  fill: none;
  stroke: var(--line);
  stroke-width: 5.5;
  stroke-dasharray: 1.6 6;
  opacity: 0.6;
}
.rails { fill: none; stroke: var(--line); stroke-width: 2; }
.line-name { font: italic 14px var(--font-heading); fill: var(--line); text-anchor: middle; }
