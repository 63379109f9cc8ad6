fieldset { display: grid; gap: 0.35rem; margin: 0; padding: 0; border: 0 }

.choices { display: flex; gap: 0.4rem }
.choices button { flex: 1; background: var(--background) }
.choices [aria-pressed="true"] { color: var(--gold); box-shadow: inset 0 0 0 2px var(--gold) }
