.players {
  display: grid;
  grid-area: players;
  grid-template-columns: 1fr 1fr;
  gap: 0.6rem;
  margin: 0;
  padding: 0;
  list-style: none;
}

li {
  display: grid;
  align-content: start;
  margin: 0;
  padding: 0.6rem 0.8rem;
  border: 1px solid var(--border);
  border-radius: var(--radius);
  background: var(--card);
  transition: border-color 0.2s, box-shadow 0.2s;
}

li[aria-current="true"] { border-color: var(--side); box-shadow: 0 0 0 1px var(--side) }

strong { color: var(--side); font: 600 1.2rem var(--font-heading) }

small { display: flex; align-items: center; gap: 0.35em; margin-top: 0.2rem; color: var(--muted-foreground) }

.spent { opacity: 0.6 }

/* The buttons' room is kept when they go, so that the cord doesn't jump as the film starts. */
.strength { height: 1.9rem; margin: 0.35rem -0.3rem 0 }
.strength > div { display: flex; gap: 0.25rem; height: 100% }
.strength button { flex: auto; gap: 0.15em; min-width: 0; min-height: 0; padding: 0; background: var(--background) }
.strength [aria-pressed="true"] { color: var(--gold); box-shadow: inset 0 0 0 2px var(--gold) }
