.help { width: min(34rem, 100vw - 2rem) }

h2 { outline: none }
p, ol { margin-block: 0 0.9rem; color: var(--foreground) }
h3 { margin-block: 0 0.2rem }
ol { padding-left: 1.3rem; list-style: decimal }
li + li { margin-top: 0.4rem }
