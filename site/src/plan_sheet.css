.plan-sheet { display: grid; grid-template-columns: minmax(0, 1fr); gap: 0.4rem; }
.plan-sheet :global(:is(th, td)) {
  height: 1.65rem;
  min-width: 0;
  padding: 0 0.3rem 0 0.75rem;
  background: var(--paper);
}
.plan-sheet :global(tr:has([aria-pressed="true"]) td) { background: var(--highlight); }
.plan-sheet :global(.turns tr > :first-child) { width: 3.4rem; }
.row-link {
  display: flex;
  justify-content: flex-start;
  align-items: center;
  gap: 0.35rem;
  font-weight: normal;
  text-align: start;
  white-space: normal;
}
.row-link :global(svg) { font-size: 0.65rem; }

/* This lies over the line's own button. */
.pick { position: relative; z-index: 1; display: flex; flex-wrap: wrap; gap: 0 0.4rem; }
.pick > * { font-size: 0.75rem; white-space: nowrap; }
i, small { color: var(--faint-ink); }
.left-out { color: #8a4b00; font-weight: bold; }

/* Beside the map, the turns scroll by themselves, so that a line's route stays in view. */
@media (min-width: 62.01rem) {
  .plan-sheet :global(.turns) { max-height: max(12rem, 100dvh - 32.7rem); }
}
