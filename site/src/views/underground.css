.underground {
  display: block;
  width: 100%;
  cursor: crosshair;
  touch-action: none;
  outline-offset: -2px;
  background:
    radial-gradient(circle, #ffffff0a 2px, transparent 3px) 7px 11px / 47px 37px,
    radial-gradient(circle, #00000026 3px, transparent 4px) 0 0 / 71px 53px,
    linear-gradient(#45303a, #2b1f2e);
}

.peg { fill: #97777c; }

path { fill: none; stroke-linecap: round; }
.casing { stroke: #140f1c; stroke-width: 12; }
.water { stroke: var(--dry); stroke-width: 7; transition: stroke 0.12s; }
.casing.bore-wide { stroke-width: 23; }
.bore-wide .water { stroke-width: 17; }
.wet .water { stroke: color-mix(in oklab, var(--water), var(--starved) var(--starvation)); }

.bubbles {
  stroke: #ffffffd0;
  stroke-width: 3.5;
  stroke-dasharray: 0.1 15.4;
  animation: drift 0.6s linear infinite var(--motion);
}
.bubbles.rushing { stroke-dasharray: 5 10.5; animation-duration: 0.2s; }
.bore-wide .bubbles { stroke-width: 5; }

@keyframes drift { to { stroke-dashoffset: -15.5; } }

.gauge circle { fill: #fdf6e3; stroke: var(--brass); stroke-width: 3; }
.gauge text { fill: var(--ink); font-size: 13px; font-weight: 700; text-anchor: middle; letter-spacing: -0.5px; }
.gauge.low circle { fill: #ffc9a3; stroke: var(--starved); }
.gauge.dry circle { fill: #b4abbb; stroke: var(--dry); }

.cursor { fill: none; stroke: #fdf6e3; stroke-width: 2; stroke-dasharray: 5 4; opacity: 0; }
.underground:hover .cursor, .underground:focus-visible .cursor { opacity: 0.8; }
.underground:focus:not(:focus-visible) { outline: none; }
