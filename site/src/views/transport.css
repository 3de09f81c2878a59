.transport { display: flex; flex-wrap: wrap; align-items: center; gap: 0.5rem 1.25rem; padding: 0.5rem 0.875rem; }
.scrubber { display: flex; flex: 1 1 20rem; align-items: center; gap: 0.75rem; }
.scrubber input { flex: 1; min-width: 0; }
.scrubber button { border: 0; border-radius: 50%; background: var(--title); color: var(--room); }
#clock { min-width: 9.5em; color: var(--muted-foreground); font-variant-numeric: tabular-nums; white-space: nowrap; }

.readings { display: flex; flex-wrap: wrap; gap: 0.25rem 1rem; margin: 0; }
.readings div { min-width: 3.6rem; }
dt { color: var(--muted-foreground); font-size: 0.72rem; }
dd { margin: 0; font-weight: 600; font-variant-numeric: tabular-nums; }

@media (max-width: 480px) {
  .readings { flex: 1; justify-content: space-between; column-gap: 0.4rem; }
  .readings div { min-width: 3rem; }
  .readings:has(> :nth-child(6)) { display: grid; flex-basis: 100%; grid-template-columns: repeat(3, 1fr); }
}
