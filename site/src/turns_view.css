.turns {
  padding: 0.9rem 1rem;
  border: 1px solid var(--border);
  border-radius: var(--radius);
  background: var(--card);
}

h2 { margin: 0 0 0.4rem; font-size: 1.2rem; font-weight: 600 }
p { margin: 0 }
ol { margin: 0; padding: 0; list-style: none }
li { margin: 0 }

.turn { display: grid; grid-template-columns: 1.6rem 1fr; gap: 0 0.4rem; padding: 0.2rem 0 }
.turn > b { color: var(--side); font-variant-numeric: tabular-nums; text-align: right }
