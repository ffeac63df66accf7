.organ { max-width: 100rem; margin: 0 auto; padding: 0.75rem 1rem 0.5rem; }

header { display: flex; flex-wrap: wrap; align-items: center; gap: 0.5rem 1.25rem; margin-bottom: 0.75rem; }
h1 { margin: 0; color: var(--brass); font-size: 1.4rem; }

main {
  display: grid;
  grid-template: "street notes" auto "score readings" 1fr / minmax(0, 1fr) 20rem;
  gap: 0.75rem;
}

section { min-width: 0; overflow: hidden; border: 1px solid var(--border); border-radius: 14px; background: var(--card); }
.street { grid-area: street; }
.notes { grid-area: notes; padding: 1rem; }
.readings { grid-area: readings; padding: 0.5rem 1rem 0.25rem; }
.score { grid-area: score; padding-top: 0.25rem; }

.scroller { overflow: auto hidden; }
.scene { min-width: 46rem; user-select: none; }

@media (max-width: 68rem) {
  .organ { padding-inline: 0.5rem; }
  main { grid-template: "street" "notes" "score" "readings" / minmax(0, 1fr); }
}
