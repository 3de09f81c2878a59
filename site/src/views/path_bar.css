.handle { outline: none; cursor: grab; }
.handle.faded:not(:hover, :focus-visible) { opacity: 0.3; }
.handle circle { fill: #0a1024; stroke: white; stroke-width: 1.5; }
.handle rect { fill: #0d4f86; stroke: var(--stop); stroke-width: 3; }
.handle text { fill: white; font-size: 11px; font-weight: 700; text-anchor: middle; }
.handle.selected :is(circle, rect) { fill: white; }
.handle.selected text { fill: #0a1024; }
.handle:is(:hover, :focus-visible) :is(circle, rect) { stroke: var(--title); stroke-width: 4; }
.handle.hollow :is(circle, rect, text) { fill: transparent; stroke-width: 1.5; }
.handle.hollow.selected :is(circle, rect) { stroke: white; }
.handle.hollow:is(:hover, :focus-visible) :is(circle, rect) { stroke: var(--stop); stroke-width: 3; }

.path-bar { display: flex; flex-wrap: wrap; align-items: center; gap: 0.5rem 0.75rem; --gap: 0.25rem; }
.segmented { margin-inline-end: auto; }
.notes { display: flex; flex: 1 1 100%; flex-wrap: wrap; justify-content: space-between; gap: 0 0.75rem; margin-block: -0.25rem -0.4rem; }
.notes p { margin: 0; font-size: 0.8rem; }
#stop-times { flex: 1 1 26rem; min-width: 0; font-variant-numeric: tabular-nums; text-align: end; white-space: nowrap; }
.selected-point, label { display: flex; flex-wrap: wrap; align-items: center; gap: 0.5rem; }
/* It has room for any number, or choosing a point could wrap the bar and move the pictures. */
.selected-point strong { width: 7em; text-align: end; white-space: nowrap; }
label { color: var(--muted-foreground); font-weight: 400; }
input { width: 4.2rem; font-variant-numeric: tabular-nums; }
input:read-only { opacity: 0.5; }

/* The pictures shrink with the window, and the handles shouldn't. */
@media (max-width: 1250px) {
  .handle > * { transform: scale(1.35); }
}

@media (max-width: 1100px) {
  #stop-times { flex-basis: 100%; text-align: start; }
}

@media (max-width: 480px) {
  .selected-point, label { gap: 0.3rem; font-size: 0.75rem; }
  label { flex-direction: column; align-items: start; gap: 0; }
  #stop-times { font-size: 0.75rem; }
  .path-bar { align-items: end; column-gap: 0.5rem; }
  .selected-point { display: grid; flex: 1 1 15rem; grid-template-columns: repeat(4, 1fr); }
  .selected-point strong { grid-column: 1 / -1; text-align: start; }
  input { width: 100%; min-width: 0; padding-inline: 0.4rem; }
}
