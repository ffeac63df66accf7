.legend { padding: 0.45rem 0.75rem; font-size: 0.8rem; column-gap: 1rem; }
.count::before { content: ""; display: inline-block; width: 1.1rem; margin-right: 0.4rem; vertical-align: middle; }
.count.steady::before { height: 10px; border-radius: 5px; background: linear-gradient(90deg, #c9a2f2, #7fd8c4); }
.count.starved::before { height: 6px; border-radius: 3px; background: var(--starved); }
.count.dry::before { height: 8px; border-radius: 4px; background: var(--dry); }

@media (pointer: coarse) {
  /* A finger that's dragged across the grid scrolls it. */
  .mouse-only { display: none; }
}
