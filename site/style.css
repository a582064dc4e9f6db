@import "stet/look";

@palette { color: #2b4a3f; gray: warm }

:root {
  --font-heading: "Iowan Old Style", "Palatino Linotype", Palatino, "Liberation Serif", serif;
  --font-sans: "Helvetica Neue", Arial, "Liberation Sans", sans-serif;
  --font-size: 0.875rem;
  --radius: 6px;
  --paper: #fffaee;
  --ink: #2b2722;
  --faint-ink: #6b6152;
  --rule: #dfd3b6;
  --brass: #e2b13c;
  --highlight: #fcf0c8;
}

.office { min-height: 100dvh; background: #ece2c9; color: var(--ink); }

dialog { background: var(--paper); }
h2, h3 { font-family: var(--font-heading); }

/* Whatever belongs to a side or a line takes its color from these. */
.of-red { --side: #c2342a; }
.of-blue { --side: #2359ad; }
.on-moor { --line: #775273; }
.on-main { --line: #566428; }
.on-coast { --line: #1f6f6d; }

.sheet {
  overflow: clip;
  background: var(--paper);
  border: 1px solid #cbbd9a;
  border-radius: 8px;
  box-shadow: 0 1px 3px #4b3a1422;
}

/* On a phone the drawings keep a size that can be read, and scroll sideways. */
.scrolls { overflow-x: auto; }
.scrolls > svg { min-width: 44rem; }

.sheet-top {
  display: flex;
  flex-wrap: wrap;
  align-items: center;
  justify-content: space-between;
  gap: 0.3rem 1rem;
  padding: 0.1rem 0.75rem;
}
.sheet [role="tabpanel"] { margin: 0; padding: 0; }
