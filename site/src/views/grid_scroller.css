.grid-scroller { overflow: auto hidden; }
