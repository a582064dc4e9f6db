.rules { width: 42rem; }
h2 { font-size: 1.5rem; outline: none; }
h3 { font-size: 1.15rem; }
fieldset small { display: block; color: var(--faint-ink); }
.rates { display: flex; flex-wrap: wrap; gap: 0.3rem 1.4rem; }
dl { display: grid; grid-template-columns: auto 1fr; gap: 0.45rem 0.9rem; }
dt { margin: 0; font-size: inherit; color: var(--ink); font-weight: bold; }
dd { margin: 0; }
