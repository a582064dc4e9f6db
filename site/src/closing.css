.result { position: sticky; top: 0.75rem; max-height: calc(100dvh - 1.5rem); overflow-y: auto; }
.result header {
  padding: 1.5rem 0.75rem 0.9rem;
  background: repeating-linear-gradient(-45deg, #c2342a 0 12px, #0000 12px 20px, #2359ad 20px 32px, #0000 32px 40px) top / 100% 9px no-repeat;
  text-align: center;
}
p { margin: 0; }
.result header p, .hint { color: var(--faint-ink); font: italic 1rem var(--font-heading); }
h2 { margin: 0; font-size: 1.8rem; outline: none; }
.tally { display: grid; gap: 0.3rem; padding: 0.6rem 0.75rem; border-top: 1px solid var(--rule); }
.tally b { color: var(--side); }
footer {
  display: grid;
  grid-template-columns: 1fr 1fr;
  gap: 0.5rem;
  padding: 0.3rem 0.75rem 0.9rem;
}
.hint { padding: 0 0.75rem 1rem; text-align: center; }

/* The zoom buttons lie over the bottom corner of their frame. */
.closing :global(.diagram) { margin-bottom: 2.75rem; }

.replay { flex-wrap: nowrap; padding-block: 0.5rem; }
.replay button { flex: none; width: 7.5rem; }
.replay input { flex: 1; min-width: 0; }
.replay b { width: 2.5rem; }
.ledger { padding: 0.25rem 0.75rem; }

@media (max-width: 62rem) {
  .result { position: static; order: -1; max-height: none; }
}
