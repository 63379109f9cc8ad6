.aids { display: grid; grid-template-columns: 1fr 1fr; column-gap: 0.6rem }

p { grid-column: span 2; margin: 0; color: var(--gold) }
p:not(:empty) { margin-top: 0.6rem }
