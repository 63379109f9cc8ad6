.peg {
  position: absolute;
  display: grid;
  place-items: center;
  width: max(7cqw, 34px);
  height: max(7cqw, 34px);
  min-height: 0;
  padding: 0;
  translate: -50% -50%;
  border: 0;
  border-radius: 50%;
  background: radial-gradient(circle at 38% 30%, #fdfaf2, #c9d3d6);
  box-shadow: 0 0 0 0.3cqw #0b1f29, 0 0.6cqw 1.2cqw rgb(0 0 0 / 0.5);
  color: #12303e;
  font: 700 max(2.7cqw, 14px) var(--font-sans);
  opacity: 1;
  cursor: pointer;
  transition: scale 0.2s, opacity 0.2s;
}

/* A finger gets more room than the peg itself takes. */
.peg::before { content: ""; position: absolute; inset: -5px; border-radius: 50% }

.peg:disabled { cursor: default }
.peg:enabled:hover { scale: 1.12 }
.peg[aria-pressed="true"] { background: var(--gold) }
.peg[data-side] { background: var(--side) }
.peg.lifted { opacity: 0; scale: 1.5 }

.peg.decided {
  background: none;
  box-shadow: none;
  scale: 1.5;
  pointer-events: none;
}

.peg.latest { box-shadow: 0 0 0 0.25cqw var(--gold); scale: 1.7; transition: scale 0.5s }

/* Forced colors leave out gradients and shadows, which are all that a peg is drawn with. */
@media (forced-colors: active) {
  .peg:not(.decided) { border: 2px solid; background-color: Canvas }
}
