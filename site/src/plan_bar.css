.plan-bar {
  display: grid;
  grid-template-columns: minmax(0, 1fr) 5.8rem;
  align-items: center;
  gap: 0.25rem 0.5rem;
  padding: 0.35rem 0.75rem 0;
}
p { margin: 0; }
.follow {
  display: grid;
  align-content: center;
  gap: 0.1rem;
  height: 3.6rem;
  padding: 0 0.4rem;
  background: var(--side);
  border-color: var(--side);
  color: white;
  line-height: 1.15;
  white-space: normal;
}
.follow:hover { filter: brightness(1.12); }
.follow span { font-size: 0.8rem; font-weight: normal; }
.total { line-height: 1.15; text-align: center; }
.total b { display: block; font: bold 1.25rem var(--font-heading); }
small, .summary { color: var(--faint-ink); font-size: 0.75rem; }
.foot { grid-column: 1 / -1; display: flex; align-items: center; gap: 0.5rem; }
.close-day { flex: none; margin: 0.25rem 0 0 auto; color: var(--side); font-weight: bold; }
.lost { padding: 0.1rem 0.3rem; background: var(--highlight); color: #8a4b00; }
