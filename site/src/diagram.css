.diagram { display: block; width: 100%; user-select: none; }
.now { stroke: #b98a14; stroke-width: 2.5; stroke-linecap: round; }
.trace, .marks { cursor: pointer; transition: opacity 0.2s; }
.faded:not(:hover, .hovered) { opacity: 0.7; }
.faded.finished:not(:hover, .hovered) { opacity: 0.25; }
.travelled, .planned, .glow {
  fill: none;
  stroke: var(--side);
  stroke-width: 2.4;
  stroke-linecap: round;
  stroke-linejoin: round;
}
:is(.chosen, .hovered, .trace:hover) .travelled { stroke-width: 3.8; }
.planned { stroke-dasharray: 4 5; }
.glow { stroke: #ffd23f; stroke-width: 10; opacity: 0.6; }
.posted { fill: var(--paper); stroke: var(--side); stroke-width: 2; }
.token :global(.sack) { scale: 0.8; }
.token :global(.lost) { rotate: 35deg; }
.tether { stroke: var(--side); stroke-width: 1.4; stroke-dasharray: 1.5 2; }
.deadline { fill: var(--brass); stroke: var(--ink); stroke-width: 1.4; stroke-linejoin: round; }
.crowded { fill: #ffd23f; stroke: var(--side); stroke-width: 2; }
.cross { stroke: var(--ink); stroke-width: 2.4; stroke-linecap: round; }
.thin { stroke: var(--faint-ink); stroke-width: 1.2; }

.legend {
  display: flex;
  flex-wrap: wrap;
  gap: 0.1rem 0.8rem;
  margin: 0;
  padding: 0;
  list-style: none;
}
.legend li {
  display: flex;
  align-items: center;
  gap: 0.25rem;
  margin: 0;
  color: var(--faint-ink);
  font-size: 0.75rem;
}
.legend svg { width: 1.1rem; }
