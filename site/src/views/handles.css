.handle { outline: none; cursor: grab; }
.handle.faded:not(:hover, :focus-visible) { opacity: 0.3; }
.handle circle { fill: #0a1024; stroke: white; stroke-width: 1.5; }
.handle rect { fill: #0d4f86; stroke: var(--stop); stroke-width: 3; }
.handle text { fill: white; font-size: 11px; font-weight: 700; text-anchor: middle; }
.handle.selected :is(circle, rect) { fill: white; }
.handle.selected text { fill: #0a1024; }
.handle:is(:hover, :focus-visible) :is(circle, rect) { stroke: var(--title); stroke-width: 4; }
.handle.hollow :is(circle, rect, text) { fill: transparent; stroke-width: 1.5; }
.handle.hollow.selected :is(circle, rect) { stroke: white; }
.handle.hollow:is(:hover, :focus-visible) :is(circle, rect) { stroke: var(--stop); stroke-width: 3; }

/* The pictures shrink with the window, and the handles shouldn't. */
@media (max-width: 1250px) {
  .handle > * { transform: scale(1.35); }
}
