.toolbox { padding: 0.45rem 0.6rem; }
.hint { flex: 1 1 12rem; font-size: 0.8rem; }
.sample { width: 1.1rem; height: 4px; border-radius: 5px; background: var(--water); }
.sample-wide { height: 10px; }
select { width: auto; }
