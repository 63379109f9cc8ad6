/* The view sets the --least sizes, --word-line-height and --square-scale, from labels.stet. */
.crossings { position: absolute; top: 0; width: 100%; aspect-ratio: 1 }

.number-tag, .mark {
  --peg: max(6cqw, var(--least-number));
  position: absolute;
  display: grid;
  place-items: center;
  translate: -50% -50%;
  border-radius: 50%;
}

.number-tag {
  z-index: 2;
  width: var(--peg);
  height: var(--peg);
  background: var(--side, #e9ebe6);
  box-shadow: 0 0 0 0.3cqw #0b1f29;
  color: #12303e;
  font: 700 max(2.7cqw, 14px) var(--font-sans);
}

.number-tag.decided {
  --peg: max(4cqw, var(--least-decided-number));
  background: #0b1f29;
  color: var(--foreground);
  font-size: max(2.2cqw, 12px);
}

.padlock {
  position: absolute;
  left: 85%;
  display: grid;
  padding: 0.15em;
  border-radius: 50%;
  background: inherit;
  font-size: 0.8em;
}

/* The two turns differ in shape and in line, and both can be on one crossing. */
.played { --mark: var(--gold); z-index: 1; width: calc(var(--peg) * 1.4); border: max(0.45cqw, 2px) solid var(--mark) }
.better { --mark: var(--better); width: calc(var(--peg) * var(--square-scale)); border: max(0.45cqw, 2px) dashed var(--mark); border-radius: 12% }
.mark { aspect-ratio: 1; filter: drop-shadow(0 0 1px #0b1f29) drop-shadow(0 0 1px #0b1f29) }

.mark b {
  position: absolute;
  padding: 0 0.35em;
  background: var(--mark);
  color: #0b1f29;
  font-size: max(2cqw, var(--least-word-font));
  line-height: var(--word-line-height);
}

.played b { border-radius: 1em }
.mark b[data-usual="above"] { bottom: 100% }
.mark b[data-usual="below"] { top: 100% }

/* On a small cord, labels.stet finds room for each word. */
@container cord (width < 27rem) {
  .mark b[data-position] { --reach: calc(50% + max(4cqw, var(--least-reach))); inset: auto }
  .mark b[data-position="above"] { bottom: var(--reach) }
  .mark b[data-position="below"] { top: var(--reach) }
  .mark b[data-position="left"] { right: var(--reach) }
  .mark b[data-position="right"] { left: var(--reach) }
}
