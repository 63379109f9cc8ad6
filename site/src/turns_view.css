.turns {
  padding: 0.9rem 1rem;
  border: 1px solid var(--border);
  border-radius: var(--radius);
  background: var(--card);
}

h2 { margin: 0 0 0.4rem; font-size: 1.2rem; font-weight: 600 }
p { margin: 0 }
ol { margin: 0; padding: 0; list-style: none }
li { margin: 0 }

.turn { display: grid; grid-template-columns: 1.6rem 1fr; gap: 0 0.4rem; padding: 0.2rem 0 }
.turn > b { color: var(--side); font-variant-numeric: tabular-nums; text-align: right }

button.turn { width: 100%; padding: 0.3rem 0.4rem 0.3rem 0; align-items: start; text-align: left; white-space: normal }
button.turn[aria-current="true"] { background: var(--accent); box-shadow: inset 0 0 0 2px var(--gold) }

/* A turn that's reached by keyboard mustn't be left under the cord or the buttons. */
button.turn { scroll-margin-top: calc(var(--above-list) + 3.5rem) }

.slip { grid-column: 2; color: var(--better) }
.slip :global(svg) { margin-right: 0.3em }
