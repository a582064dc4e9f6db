.telegraph {
  display: flex;
  flex-wrap: wrap;
  align-content: center;
  gap: 0 1.1rem;
  min-height: 3.4rem;
  padding: 0.2rem 0.75rem;
}
p { margin: 0; }
p :global(svg) { margin-inline-end: 0.25rem; font-size: 0.7rem; }
.quiet { color: var(--faint-ink); font-style: italic; }
.missed, .notice { color: #8a4b00; font-weight: bold; }
.notice { flex-basis: 100%; background: var(--highlight); }

/* The desk is below this on a phone, and its buttons shouldn't move between turns. */
@media (max-width: 62rem) {
  .telegraph { align-content: safe center; height: 5rem; overflow-y: auto; font-size: 0.8rem; }
}
