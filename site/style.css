@import "stet/look";

@palette { color: #f2b53a; gray: cool }

:root {
  --table: #102b38;
  --gold: #ffb62e;
}

body { background: var(--table) }
