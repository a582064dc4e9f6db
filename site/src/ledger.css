button {
  display: inline-flex;
  align-items: center;
  gap: 0.4rem;
  padding-inline: 0.2rem 0.4rem;
  border-radius: 6px;
  white-space: nowrap;
  vertical-align: middle;
}
button :global(svg) { font-size: 0.75rem; }
[aria-pressed="true"] { background: #ffe27a; }
