svg { position: absolute; inset: 0; z-index: 1; width: 100%; height: 100%; overflow: visible; pointer-events: none; }

path { fill: var(--paint); }
.starved { fill: var(--starved); }
.dry { fill: var(--dry); }
.strike { stroke: #fff; stroke-width: 2; stroke-linecap: round; vector-effect: non-scaling-stroke; }
