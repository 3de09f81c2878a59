.settings { flex: 1; padding: 0.25rem 0.875rem 0.875rem; }
.fields { display: grid; gap: 0.7rem; padding-top: 0.75rem; }
.slider { display: grid; grid-template-columns: 1fr auto; gap: 0.2rem; }
.slider input { grid-column: 1 / -1; width: 100%; }
.slider strong { font-variant-numeric: tabular-nums; }
