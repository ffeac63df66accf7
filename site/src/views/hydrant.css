.barrel { fill: var(--hydrant); }
.trim, .tag rect { fill: #b92b3c; }
.tag path { fill: #d5f4ff; }
.cap { fill: var(--brass); }

.spray { pointer-events: none; animation: burst 0.12s ease-out; }
.spray ellipse { fill: var(--water); opacity: 0.75; }

.spray path {
  fill: none;
  stroke: #d5f4ff;
  stroke-width: 4.5;
  stroke-linecap: round;
  stroke-dasharray: 12 8 1 9;
  filter: drop-shadow(0 1.5px 0 #2a8fc0);
  animation: gush 0.18s linear infinite var(--motion);
}

@keyframes gush { to { stroke-dashoffset: -30; } }
@keyframes burst { from { transform: scale(0.5); } }
