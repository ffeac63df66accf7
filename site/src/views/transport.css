.play { min-width: 6rem; font-weight: 700; }
.tempo { width: 3.6rem; font-size: 0.8rem; white-space: nowrap; }
input { width: 6.5rem; }
