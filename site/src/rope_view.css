.rope { fill: none; stroke-linejoin: round }
.shadow { stroke: rgb(7 22 31 / 0.42) }
.edge { stroke: var(--rope-edge, #b99a68) }
.body { stroke: var(--rope-body, #e4cfa4) }
.shine { stroke: var(--rope-shine, #f5e8c8) }
.marked { stroke: var(--gold); stroke-linecap: round }
.grooves { stroke: var(--rope-groove, #86683c); stroke-linecap: round }
