.desk { outline: none; }
header { display: flex; align-items: center; gap: 0.4rem; padding: 0.6rem 0.75rem 0.1rem; }
h2 { margin: 0 auto 0 0; color: var(--side); font-size: 1.35rem; }
.desk :global([role="tablist"]) { padding-inline: 0.75rem; }

.bags { margin: 0; padding: 0; list-style: none; }
.bags li {
  display: grid;
  grid-template-columns: minmax(0, 1fr) auto;
  align-items: center;
  gap: 0 0.4rem;
  min-height: 3.7rem;
  margin: 0;
  padding: 0.3rem 0.75rem 0.3rem 0.6rem;
  border-bottom: 1px solid var(--rule);
}
.bags .chosen { background: var(--highlight); }
.about {
  display: flex;
  justify-content: flex-start;
  align-items: center;
  gap: 0.45rem;
  text-align: start;
  white-space: normal;
}
small { display: block; color: var(--faint-ink); font-size: 0.75rem; }
.about small { line-height: 1.25; }
.standing { font-weight: bold; }
.left-out { color: #8a4b00; }
.quiet, .next, .tray { color: var(--faint-ink); }
.next { display: grid; min-width: 7.6rem; font-size: 0.8rem; text-align: center; }
.advised { background: var(--side); border-color: var(--side); color: white; }
.advised:hover { filter: brightness(1.12); }
.pressing { color: var(--side); font-weight: bold; }
.note {
  grid-column: 1 / -1;
  margin: 0 0 0 1.95rem;
  color: #8a4b00;
  font-size: 0.78rem;
  font-weight: bold;
}

.trays { display: flex; flex-wrap: wrap; justify-content: space-between; padding: 0.35rem 0.75rem; }
.tray { display: flex; align-items: center; }
.tray span { margin-inline-end: 0.3rem; font-size: 0.75rem; }
.tray button { padding: 2px; border-radius: 6px; }
.tray [aria-pressed="true"] { background: #ffe27a; }
.lost { filter: grayscale(1); opacity: 0.55; }
