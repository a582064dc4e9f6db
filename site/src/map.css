.map { display: block; width: 100%; user-select: none; }
.wall { fill: var(--paper); stroke: var(--line); stroke-width: 1.2; }
.roof { fill: var(--line); opacity: 0.75; }
.nameboard { fill: var(--line); stroke: var(--paper); stroke-width: 1.5; }
.name { font: bold 12.5px var(--font-sans); fill: white; text-anchor: middle; }
.iron { fill: none; stroke: #756a5c; stroke-width: 1.8; stroke-linecap: round; }
.plank {
  fill: none;
  stroke: #7b5630;
  stroke-width: 3;
  stroke-linecap: round;
  stroke-linejoin: round;
}
.cartwheel { fill: var(--paper); stroke: #7b5630; stroke-width: 2; }
.net path { fill: none; stroke: var(--side); stroke-width: 1.2; stroke-linejoin: round; }
.net text { font: bold 12px var(--font-sans); fill: var(--side); text-anchor: middle; }
.van { fill: var(--line); stroke: var(--ink); stroke-width: 1.5; }
.engine { fill: var(--ink); }
.window { fill: var(--brass); }
.steam { fill: white; opacity: 0.9; }
.wheel { fill: var(--brass); stroke: var(--ink); stroke-width: 2; }
.berth { fill: #0003; stroke: var(--paper); stroke-width: 1.2; stroke-dasharray: 2.5 2.2; }
.piece { cursor: pointer; }
.cross { stroke: var(--ink); stroke-width: 2.6; stroke-linecap: round; }
.halo { fill: #ffe27acc; stroke: var(--ink); stroke-width: 1.2; }

@media (prefers-reduced-motion: no-preference) {
  .arrival { animation: swing 0.6s ease-out; transform-origin: 0 -14px; }
}

@keyframes swing {
  20% { rotate: 20deg; }
  55% { rotate: -12deg; }
  80% { rotate: 5deg; }
}
