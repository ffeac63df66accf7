/* The sentence changes with every step, so it keeps room for more lines and nothing jumps. */
.verdict { min-height: 3lh; margin: 0.25rem 0; font-size: 0.85rem; line-height: 1.35; }
.verdict.long { min-height: 6lh; }

.ledger { display: grid; grid-auto-flow: column; grid-auto-columns: 1fr; grid-template-columns: none; gap: 0; margin: 0; }
dt, .tank-level { font-size: 0.75rem; }
dd { margin: 0; color: var(--water); font-weight: 600; font-variant-numeric: tabular-nums; }

.outlets { min-height: 9.5rem; margin-top: 0.4rem; }
.outlets :global(th), .outlets :global(td) { height: 1.55rem; padding: 0 0.3rem; font-size: 0.8rem; }
.starved { color: var(--starved); }
