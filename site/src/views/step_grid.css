.step-grid {
  --switch-width: 1.5rem;
  --name-width: calc(5.25rem + 2 * var(--switch-width));
  position: relative;
  min-width: calc(var(--name-width) + var(--steps) * 1.4rem);
  user-select: none;
}

.lane {
  display: grid;
  grid-template-columns: var(--name-width) repeat(var(--steps), minmax(0, 1fr));
  height: 1.65rem;
}

.lane button { min-width: 0; min-height: 0; height: 100%; padding: 0; border-radius: 0; outline-offset: -2px; }

/* The names and switches stay put as the grid scrolls, and mustn't cover the cell that has the focus. */
.lane > button { scroll-margin-left: var(--name-width); }
.lane-head { position: sticky; left: 0; z-index: 2; display: flex; border-left: 5px solid var(--paint); background: var(--card); }

.lane .lane-name {
  display: flex;
  flex: 1;
  align-items: center;
  justify-content: space-between;
  padding: 0 0.2rem 0 0.35rem;
  font-size: 0.8rem;
  white-space: nowrap;
}

.lane .switch { flex: none; width: var(--switch-width); padding: 3px 3px 3px 0; }
.switch span { display: grid; place-items: center; width: 100%; height: 100%; border-radius: 5px; background: #ffffff14; color: var(--muted-foreground); font-size: 0.7rem; font-weight: 700; }
.switch:hover span { background: #ffffff2a; }
.switch-mute[aria-pressed="true"] span { background: var(--water); color: var(--ink); }
.switch-solo[aria-pressed="true"] span { background: var(--brass); color: var(--ink); }

/* The ribbons fade by their color, since they overlap and opacity would show their seams. */
.left-out { --faded: 50%; }
.left-out .lane-head { border-color: color-mix(in srgb, var(--paint), var(--card) var(--faded)); }
.left-out .lane-name { opacity: 0.55; }
.left-out .cell:not(:hover) { background-image: linear-gradient(#0003, #0003); }

.ruler { color: var(--muted-foreground); --paint: transparent; }
.ruler button { font-size: 0.7rem; text-align: center; justify-content: center; }
.ruler [aria-current="true"] { background: var(--brass); color: var(--ink); border-radius: 6px 6px 0 0; font-weight: 700; }

.cell { position: relative; background: #ffffff10; box-shadow: inset -1px -1px var(--card); cursor: pointer; }
.cell.shaded { background: #ffffff07; }
.cell:hover { background: #ffffff2a; }
.striking .cell:not(.strikable) { cursor: not-allowed; }

.playhead {
  position: absolute;
  inset: 0 auto 0 var(--name-width);
  width: calc((100% - var(--name-width)) / var(--steps));
  translate: calc(var(--step) * 100%);
  border-radius: 6px 6px 0 0;
  background: #f4c15238;
  pointer-events: none;
}

@media (pointer: coarse) {
  .step-grid { --switch-width: 1.75rem; min-width: calc(var(--name-width) + var(--steps) * 1.9rem); }
  .lane { height: 2.1rem; }
}
