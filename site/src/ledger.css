button {
  display: inline-flex;
  align-items: center;
  gap: 0.4rem;
  padding-inline: 0.2rem 0.4rem;
  border-radius: 6px;
  white-space: nowrap;
  vertical-align: middle;
}
button :global(svg) { font-size: 0.75rem; }
[aria-pressed="true"] { background: #ffe27a; }

/* Seven columns only just fit beside the result. In less room than that, the rows become cards. */
:global(.ledger td) { min-width: 0; white-space: normal; }

@media (min-width: 80rem) {
  :global(.ledger tr > :not(:first-child, :last-child)) { padding-inline: 0.5rem; }
}
