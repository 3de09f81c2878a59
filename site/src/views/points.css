.handle { outline: none; cursor: grab; }
.handle circle { fill: #0a1024; stroke: white; stroke-width: 1.5; }
.handle text { fill: white; font-size: 11px; font-weight: 700; text-anchor: middle; }
.handle.selected circle { fill: white; }
.handle.selected text { fill: #0a1024; }
.handle:is(:hover, :focus-visible) circle { stroke: var(--title); stroke-width: 4; }

.path-bar { display: flex; flex-wrap: wrap; align-items: center; gap: 0.5rem 0.75rem; --gap: 0.25rem; }
.path-bar p { flex: 1 1 14rem; margin: 0; font-size: 0.8rem; }
.selected-point, label { display: flex; flex-wrap: wrap; align-items: center; gap: 0.5rem; }
label { color: var(--muted-foreground); font-weight: 400; }
input { width: 4.2rem; font-variant-numeric: tabular-nums; }
