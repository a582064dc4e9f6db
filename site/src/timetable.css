.timetable { order: 1; }
.timetable :global(td) { height: auto; padding-block: 0.15rem; }
.printed { margin-inline: 0.75rem; }
small { color: var(--faint-ink); }
.station { color: var(--line); }
.passing {
  display: inline-block;
  width: 2.4rem;
  font-size: 0.8rem;
  font-variant-numeric: tabular-nums;
}
.roomy { font-weight: bold; }
.gone { color: #8d8372; text-decoration: line-through; }
