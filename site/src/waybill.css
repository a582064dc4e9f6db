.waybill {
  display: grid;
  gap: 0.55rem;
  padding: 0.75rem;
  border-top: 2px dashed #cbbd9a;
  background: #fffdf7;
}
header { display: flex; align-items: center; gap: 0.5rem; }
h3, h4, p { margin: 0; }
h3 { font-size: 1.15rem; }
h4 { font: bold 0.75rem var(--font-sans); color: var(--faint-ink); }
header p, small { display: block; color: var(--faint-ink); font-size: 0.75rem; }
.stamp {
  margin-inline-start: auto;
  padding: 0.25rem 0.4rem;
  border: 3px double var(--side);
  color: var(--side);
  font: bold 0.85rem var(--font-heading);
  white-space: nowrap;
  rotate: 4deg;
}

.stamp.void { opacity: 0.55; text-decoration: line-through; }

.journeys, .jobs { display: flex; flex-wrap: wrap; gap: 0.35rem; }
.journeys button { padding: 0.25rem 0.6rem; border: 1px solid var(--rule); border-radius: 6px; }
.journeys [aria-pressed="true"] { border-color: var(--ink); background: var(--highlight); }
.jobs small { max-width: 8.5rem; color: #8a4b00; font-weight: bold; }

.legs { margin: 0; padding: 0; list-style: none; }
.legs li { display: grid; grid-template-columns: 6rem 1fr; margin: 0 0 3px; }
.times { padding-block: 0.2rem; font-weight: bold; font-variant-numeric: tabular-nums; }
.way { padding: 0.2rem 0.6rem; border-inline-start: 4px solid var(--line); }
.by-road .way { border-inline-start: 4px dotted #b3975c; }

.story { margin: 0; padding: 0; list-style: none; }
.story li { display: grid; grid-template-columns: 3rem 1fr; margin: 0 0 0.2rem; }
.story .missed { color: #8a4b00; }
