/* It keeps its room when it's empty, so that the grid doesn't move under a finger. */
.advice { min-height: 2lh; color: var(--brass); }
