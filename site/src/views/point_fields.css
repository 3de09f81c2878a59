.selected-point, label { display: flex; flex-wrap: wrap; align-items: center; gap: 0.5rem; }
/* It has room for any number, or choosing a point could wrap the bar and move the pictures. */
.selected-point strong { width: 7em; text-align: end; white-space: nowrap; }
label { color: var(--muted-foreground); font-weight: 400; }
input { width: 4.2rem; font-variant-numeric: tabular-nums; }
input:read-only { opacity: 0.5; }

@media (max-width: 480px) {
  .selected-point, label { gap: 0.3rem; font-size: 0.75rem; }
  label { flex-direction: column; align-items: start; gap: 0; }
  .selected-point { display: grid; flex: 1 1 15rem; grid-template-columns: repeat(4, 1fr); }
  .selected-point strong { grid-column: 1 / -1; text-align: start; }
  input { width: 100%; min-width: 0; padding-inline: 0.4rem; }
}
