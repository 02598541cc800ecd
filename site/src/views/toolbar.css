.tools { display: flex; flex-wrap: wrap; gap: 6px; align-items: center; }
.rest { gap: 0; margin-inline-start: auto; }
h2 { min-width: 8.4rem; margin: 0 0 0 12px; }
