.song { display: grid; gap: 0.4rem; padding: 0.25rem 0.6rem 0.5rem; }
h2 { margin: 0 0.25rem 0 0; color: var(--brass); font-size: 1rem; }
.repeat[aria-pressed="true"] { background: var(--brass); color: var(--ink); }

.places { display: grid; grid-template-columns: repeat(auto-fill, minmax(9.6rem, 1fr)); gap: 0.35rem; }
.places :global(.sortable-row) { align-items: stretch; gap: 0; padding: 0; }
.places :global(.sortable-row:not(.lifted)) { position: relative; }
.places :global(.sortable-row:has([aria-current="true"])) { border-color: var(--brass); background: #3b313b; }
.places :global(.sortable-handle) { flex: none; align-self: center; width: 1.5rem; min-width: 0; padding-inline: 0.375rem; }

.remove { position: absolute; top: 0; right: 0; width: 1.75rem; min-width: 0; height: 1.6rem; min-height: 0; padding: 0; }

.place { flex: 1; min-width: 0; height: 2.75rem; padding: 0.25rem 0; font-size: 0.8rem; line-height: 1.4; white-space: nowrap; }
.section-name { margin-right: 0.4rem; }
.figures { font-variant-numeric: tabular-nums; }
.liters { color: var(--water); }
.trouble { display: block; color: var(--muted-foreground); font-size: 0.75rem; }
.starved { color: var(--starved); font-weight: 700; }
.dry { color: var(--foreground); font-weight: 700; }

/* The words keep their room, and wait a moment so that a short song's strip doesn't flicker. */
.catching-up { width: 5.5rem; font-size: 0.75rem; opacity: 0; }
.behind .catching-up { opacity: 1; transition: opacity 0s 0.1s; }
.behind .place:not([aria-current="true"]) .figures { opacity: 0.4; transition: opacity 0s 0.1s; }
