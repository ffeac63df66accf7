.body {
  transform: skewX(calc(var(--swoon) * -22deg)) scaleY(calc(1 - var(--swoon) * 0.24));
  transition: transform 0.26s cubic-bezier(0.3, 1.6, 0.5, 1);
}

.wall { fill: var(--paint); }

/* A roof that matched the sky behind it would leave its whistle floating, so each has a trim. */
.roof {
  fill: color-mix(in oklab, var(--paint) 18%, var(--ink));
  stroke: var(--paint);
  stroke-width: 2.5;
  stroke-linejoin: round;
}

.sill { fill: #fdf6e3; }
.window { fill: #ffe9a0; }
.pupil, .door, .slot { fill: var(--ink); }
.tongue { fill: #ef6f7b; }
.blind { fill: color-mix(in oklab, var(--paint) 60%, var(--ink)); }
.blind, .mouth, .pupil { transition: transform 0.1s; }

.mood-asleep .blind { transform: scaleY(0.86); }
.mood-asleep .mouth, .mood-parched .mouth { transform: scale(0.85); }
.mood-asleep .door { fill: color-mix(in oklab, var(--paint) 45%, var(--ink)); }
.mood-asleep .tongue, .mood-parched .tongue { opacity: 0; }
.mood-singing .blind, .mood-parched .blind { transform: scaleY(0.1); }
.mood-singing .mouth { transform: scale(1.15); }
.mood-swooning .blind { transform: scaleY(0.5); }
.mood-swooning .pupil { transform: translate(4px, 1px); }
.mood-swooning .mouth { transform: scale(1.5, 0.6); }
.mood-parched .window { fill: #cfc8d8; }

.brass { fill: var(--brass); }
.shine { fill: #fff3c4; }

.puff {
  fill: #eaf8ff;
  animation: rise 0.75s calc(var(--turn) * -0.25s) linear infinite var(--motion);
}
.mood-swooning .puff { fill: #ffc9a3; r: 4.5px; }

@keyframes rise {
  from { transform: scale(0.6); opacity: 0.95; }
  to { transform: translate(12px, -26px) scale(1.7); opacity: 0; }
}

.legs, .hoops { fill: none; stroke: #d9a273; stroke-width: 3.5; stroke-linejoin: round; }
.glass { fill: #1a1838; }
.lid { fill: #b0564a; }
.level { fill: var(--water); transform: scaleY(var(--fullness)); transition: transform 0.2s; }
