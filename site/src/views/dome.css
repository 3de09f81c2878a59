.dome { display: block; width: 100%; background: var(--room); touch-action: none; user-select: none; }
.tool-slide { cursor: move; }
.tool-draw { cursor: crosshair; }
.tool-reshape .route { cursor: copy; }
path { fill: none; stroke-linecap: round; stroke-linejoin: round; }

.sky { fill: #111b3b; stroke: #4f65a8; stroke-width: 1.5; }
.grid { stroke: #8ea6ff24; }
.stars { stroke: #c9d6ff80; stroke-width: 1.2; }
.stars.bright { stroke: #eef2ffcc; stroke-width: 2.1; }
.range { stroke: var(--out-of-range); stroke-width: 1.3; stroke-dasharray: 5 6; }

.route.whole { stroke: var(--calm); stroke-width: 2.5; }
.route.too-fast { stroke: var(--too-fast); stroke-width: 4; }
.route.out-of-range { stroke: var(--out-of-range); stroke-width: 14; opacity: 0.55; }
.route.ticks { stroke: white; stroke-width: 5; }

.title { pointer-events: none; }
.title path { fill: #0a1024b8; stroke: #ffe2a366; }
.title text {
  fill: var(--title);
  font-family: Helvetica, Arial, "Liberation Sans", sans-serif;
  font-weight: 700;
  text-anchor: middle;
  text-rendering: geometricPrecision;
}

/* A dark edge sets a letter off from any handle that's behind it. */
.handle ~ .title text { stroke: #0a1024; stroke-width: 24; stroke-linejoin: round; paint-order: stroke; }
