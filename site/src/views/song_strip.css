.song { display: grid; gap: 0.4rem; padding: 0.25rem 0.6rem 0.5rem; }
h2 { margin: 0 0.25rem 0 0; color: var(--brass); font-size: 1rem; }

.places { display: grid; grid-template-columns: repeat(auto-fill, minmax(9.6rem, 1fr)); gap: 0.35rem; }
.places :global(.sortable-row) { align-items: stretch; gap: 0; padding: 0; }
.places :global(.sortable-row:has([aria-current="true"])) { border-color: var(--brass); background: #f4c15220; }
.places :global(.sortable-handle) { flex: none; align-self: center; width: 1.5rem; min-width: 0; padding-inline: 0.375rem; }

.place { flex: 1; min-width: 0; padding: 0.25rem 0; font-size: 0.8rem; line-height: 1.35; white-space: nowrap; }
.remove { flex: none; align-self: start; width: 1.5rem; min-width: 0; height: 1.75rem; min-height: 0; padding: 0; }
