b { color: var(--gold) }

.ways { display: flex; gap: 2.5cqw }

.way {
  display: grid;
  gap: 0.5cqw;
  justify-items: center;
  padding: 0;
  background: none;
  font-size: max(2.6cqw, 13px);
  font-weight: 600;
}

.way svg {
  width: 16cqw;
  height: 16cqw;
  border-radius: 50%;
  background: var(--card);
  box-shadow: 0 0 0 2px var(--border);
  transition: box-shadow 0.15s;
}

.way:hover svg { box-shadow: 0 0 0 3px var(--gold) }

.lock { font-size: max(2.2cqw, 12px) }
