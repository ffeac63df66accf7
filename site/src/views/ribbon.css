svg { position: absolute; inset: 0; z-index: 1; width: 100%; height: 100%; overflow: visible; pointer-events: none; }

path { --fill: var(--paint); --shown: color-mix(in srgb, var(--fill), var(--card) var(--faded, 0%)); fill: var(--shown); }
.starved { --fill: var(--starved); }
.dry { --fill: var(--dry); }
.strike { --fill: #fff; stroke: var(--shown); stroke-width: 2; stroke-linecap: round; vector-effect: non-scaling-stroke; }
