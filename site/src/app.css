.masthead {
  display: grid;
  grid-template-columns: 1fr auto 1fr;
  align-items: center;
  gap: 0.5rem 1.5rem;
  padding: 0.45rem 1.25rem;
  background: #22352f;
  color: var(--paper);
  border-bottom: 3px solid var(--brass);
}
.masthead p { margin: 0; }
h1 { margin: 0; font-size: 1.65rem; line-height: 1.1; color: inherit; }
hgroup p { font: italic 0.85rem var(--font-heading); color: #d9cfae; }

.scoreboard {
  display: grid;
  grid-template-columns: 1fr auto 1fr;
  align-items: center;
  gap: 0.9rem;
}
.clock {
  min-width: 5.5rem;
  padding: 0.15rem 0.6rem;
  border: 2px solid var(--brass);
  border-radius: 2rem;
  background: var(--paper);
  color: var(--ink);
  font: bold 1.5rem var(--font-heading);
  text-align: center;
}
.score {
  display: flex;
  align-items: center;
  justify-content: flex-end;
  gap: 0.6rem;
  line-height: 1.1;
}
.score.of-blue { flex-direction: row-reverse; }
.score b {
  flex: none;
  width: 2.4rem;
  padding: 0.35rem 0;
  border-radius: 6px;
  background: var(--side);
  font-size: 1.25rem;
  text-align: center;
}

main {
  display: grid;
  grid-template-columns: minmax(0, 1fr) 26rem;
  align-items: start;
  gap: 0.75rem;
  max-width: 104rem;
  margin: 0 auto;
  padding: 0.75rem;
}
.wall { display: grid; grid-template-columns: minmax(0, 1fr); gap: 0.75rem; }

@media (max-width: 62rem) {
  .masthead { grid-template-columns: 1fr auto; column-gap: 0.5rem; padding-inline: 0.75rem; }
  .scoreboard { grid-area: 2 / 1 / 3 / 3; }
  h1 { font-size: 1.35rem; }
  hgroup p { font-size: 0.72rem; }
  main { grid-template-columns: minmax(0, 1fr); padding: 0.5rem; }
  .wall { display: contents; }
}

nav { display: flex; justify-content: flex-end; gap: 0.4rem; }
nav button { border: 1px solid #ffffff55; background: none; color: inherit; }
nav button:hover { background: #ffffff22; }
