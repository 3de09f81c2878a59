.rows :global(:is(td, th)) { height: auto; padding: 0.15rem 0.5rem; }
.rows { --background: var(--card); }
.rows :global(th) { height: 2.4rem; }
.rows :global(td:last-child) { width: 40%; padding-right: 0.875rem; }
svg { display: block; width: 100%; min-width: 3rem; height: 1rem; border-radius: 3px; background: #4fd1bd26; }
rect { fill: currentColor; }
path { stroke: white; vector-effect: non-scaling-stroke; }

@media (max-width: 480px) {
  .rows :global(th svg) { display: none; }
}
