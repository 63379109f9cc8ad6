.working {
  display: grid;
  gap: 0.5rem;
  padding: 0.9rem 1rem;
  border: 1px solid var(--border);
  border-radius: var(--radius);
  background: var(--card);
}

h2 { margin: 0; font-size: 1.2rem; font-weight: 600 }
p { margin: 0 }
ol { margin: 0; padding: 0; list-style: none }

li {
  display: flex;
  align-items: center;
  justify-content: space-between;
  margin: 0;
  padding: 0.4rem 0;
  border-bottom: 1px solid var(--border);
}

.beads { display: flex; gap: 0.3rem }

.bead {
  display: grid;
  place-items: center;
  width: 1.75rem;
  height: 1.75rem;
  border-radius: 6px;
  background: var(--background);
  font-size: 0.8rem;
  font-weight: 600;
}

.open { border-radius: 50%; background: #e3e7e4; color: #12303e }
.selected { background: var(--gold) }

.sum { font-variant-numeric: tabular-nums }
.sum:not(.muted) { font: 1.15rem var(--font-heading) }

.conclusion { color: var(--side, inherit); font-weight: 500 }
