.skyline {
  display: block;
  width: 100%;
  background: linear-gradient(#1f2150, #54407e 45%, #c46f86 75%, #f6b27c 90%, #4f4868 92%);
}

.star { fill: #fff; opacity: 0.6; }
.moon { fill: #fff2c9; }
.far-hills { fill: #6a4a80; opacity: 0.7; }
.near-hills { fill: #43356b; }
.sidewalk { fill: #4f4868; }
.sidewalk-edge { fill: #8d85a8; }

.brick { fill: #b0564a; }
.brick-dark { fill: #843d3b; }
.porthole { fill: var(--ink); }

.flywheel {
  fill: none;
  stroke: var(--brass);
  stroke-width: 3.5;
  transform-origin: -2px -48px;
  animation: turn 2s linear infinite var(--motion);
}

@keyframes turn { to { transform: rotate(1turn); } }

.skyline :global(text) { fill: #fdf6e3; font-size: 14px; font-weight: 700; text-anchor: middle; }

.lot { cursor: pointer; outline: none; }
.lot:hover { filter: brightness(1.12); }
.reach, .plaque { fill: transparent; }
.plus { stroke: #cfc8e2; stroke-width: 2.5; stroke-linecap: round; }
.lot:hover .plaque, .selected .plaque { fill: var(--ink); }
.selected .plaque { stroke: var(--brass); stroke-width: 2; }
.lot:focus-visible .plaque { stroke: #fff; stroke-width: 3; }
