.focus { fill: rgb(140 220 255 / 0.4); filter: blur(28px) }

.caption { font: 500 max(3.5cqw, 14px) / 1.2 var(--font-heading) }

h2 { animation: arrive 0.5s cubic-bezier(0.3, 1.6, 0.5, 1) }

@keyframes arrive { from { opacity: 0; scale: 0.6 } }

@media (prefers-reduced-motion: reduce) { h2 { animation: none } }

.controls { display: grid; grid-template-columns: minmax(0, 1fr); gap: 0.6rem }
.controls .row { flex-wrap: nowrap; gap: 0.4rem }
.controls input { flex: 1; min-width: 0; width: auto }
.controls .row + .row button { flex: 1; padding-inline: 0.3rem }
