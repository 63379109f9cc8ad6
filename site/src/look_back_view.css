/* With no box of its own, its buttons can stay in reach for the whole length of the panel. */
.summary { display: contents }
.summary h2 { margin: 0; font-size: 1.4rem; font-weight: 500; outline: none }
.summary button { flex: auto; padding-inline: 0.3rem }

.summary .row {
  position: sticky;
  top: var(--above-list);
  flex-wrap: nowrap;
  gap: 0.4rem;
  margin-block: -0.8rem -0.4rem;
  padding-block: 0.4rem;
  background: var(--background);
}

/* The buttons stay put from one turn to the next, however many lines are under them. */
.picked-turn { display: grid; flex: 1; align-content: start; gap: inherit; width: 100%; min-height: 0; padding-top: 8cqw }
.stepper { display: flex; align-items: center; justify-content: center; gap: 1.5cqw }
.stepper h2 { min-width: 3.4em; white-space: nowrap }

/* Below this width, style.css takes them out of the ring, and there's a button on each side of the words. */
@container cord (width < 34rem) {
  .picked-turn { position: relative; align-content: center; gap: 0.1rem; padding: 0 3rem }
  .stepper h2 { font-size: 1.1rem }
  .stepper button { position: absolute; top: 50%; translate: 0 -50% }
  .stepper button:first-child { left: 0 }
  .stepper button:last-child { right: 0 }
}

/* These are the shapes that mark the two turns on the cord. */
p::before {
  content: "";
  display: inline-block;
  width: 0.95em;
  height: 0.95em;
  margin-right: 0.35em;
  vertical-align: -0.12em;
}

.played::before { border: 2px solid var(--gold); border-radius: 50% }
.better::before { border: 2px dashed var(--better) }
.better { color: var(--better) }
