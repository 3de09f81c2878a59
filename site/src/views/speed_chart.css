.speed-chart { display: grid; grid-template-rows: auto 1fr; }
.speed-chart > header { flex-wrap: wrap; row-gap: 0; padding-block: 0.4rem; }
ul { display: flex; gap: 0.8rem; margin: 0; padding: 0; font-size: 0.8rem; list-style: none; }
li { display: flex; align-items: center; gap: 0.3rem; margin: 0; }
li::before { width: 0.9rem; border-top: 2px solid; content: ""; }
li.limit::before { border-top-style: dashed; }
li.hold::before { border-top-width: 0.7rem; opacity: 0.5; }

figure { display: grid; grid-template: minmax(9rem, 1fr) auto / auto 1fr; gap: 0.2rem 0.4rem; margin: 0; padding: 0.2rem 0.875rem 0.5rem; }
.scale { display: flex; justify-content: space-between; color: var(--muted-foreground); font-size: 0.72rem; line-height: 1; }
.upward { flex-direction: column; text-align: right; }
.across { grid-column: 2; }

svg { width: 100%; height: 100%; contain: size; border-radius: 4px; background: var(--room); cursor: ew-resize; touch-action: pan-y; }
rect { fill: var(--too-fast); opacity: 0.13; }
path { fill: none; stroke: currentColor; vector-effect: non-scaling-stroke; }
.seat { color: var(--title); stroke-width: 2.5; }
.center { color: #8ea6ff; stroke-width: 1.5; }
.limit { color: var(--too-fast); stroke-dasharray: 5 4; }
.hold { color: var(--stop); }
rect.hold { fill: currentColor; opacity: 0.25; }
.playhead { color: white; }
