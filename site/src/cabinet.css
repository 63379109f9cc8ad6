.cabinet { margin-top: 1.5rem }

header { display: flex; flex-wrap: wrap; align-items: baseline; gap: 0 1rem; margin-bottom: 0.7rem }
h2 { margin: 0; font-size: 1.4rem }
p { margin: 0 }
.tally { margin-left: auto }

ul {
  display: grid;
  grid-template-columns: repeat(auto-fill, minmax(9.5rem, 1fr));
  gap: 0.6rem;
  margin: 0;
  padding: 0;
  list-style: none;
}

/* A knot that's still to be tied is drawn in the table's own colors. */
li {
  --rope-edge: #21495c;
  --rope-body: #2b5669;
  --rope-shine: #2f5d71;
  --rope-groove: #1d4254;
  position: relative;
  margin: 0;
  padding: 0.4rem 0.4rem 0.5rem;
  border: 1px solid var(--muted);
  border-radius: var(--radius);
  color: var(--muted-foreground);
  text-align: center;
}

li.tied {
  --rope-edge: initial;
  --rope-body: initial;
  --rope-shine: initial;
  --rope-groove: initial;
  border-color: var(--border);
  background: var(--card);
  color: var(--foreground);
}

svg { display: block; width: 100%; mask-image: radial-gradient(55% 90% at 50% 25%, black 78%, transparent 95%) }
