.audience { display: grid; align-content: start; padding-bottom: 0.75rem; }
svg { width: 100%; max-height: 18.5rem; }
text { fill: var(--muted-foreground); font-size: 12px; letter-spacing: 0.14em; text-anchor: middle; }
button { margin: 0.6rem 0.875rem 0; }

.seat { outline: none; cursor: pointer; }
.seat circle { fill: white; }
.target { fill: transparent; stroke-width: 1.6; }
.seat:hover .target { stroke: #ffffff66; }
.seat[aria-checked="true"] .target { stroke: white; }
.seat:focus-visible .target { stroke: var(--title); stroke-width: 3; }
.cushion { fill: var(--calm); }
.far .cushion { fill: #65519a; stroke: var(--out-of-range); stroke-width: 2.6; }
.fast .cushion { fill: var(--too-fast); }

.legend { display: flex; flex-wrap: wrap; justify-content: center; gap: 0 0.8rem; margin: 0; padding: 0; font-size: 0.8rem; list-style: none; }
li { display: flex; align-items: center; gap: 0.3rem; margin: 0; }
i { width: 0.75rem; height: 0.75rem; border-radius: 50%; background: var(--calm); }
i.fast { border-radius: 2px; background: var(--too-fast); }
i.far { border: 2px solid var(--out-of-range); background: #65519a; }
