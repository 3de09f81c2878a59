.path-bar { display: flex; flex-wrap: wrap; align-items: center; gap: 0.5rem 0.75rem; --gap: 0.25rem; }
.segmented { margin-inline-end: auto; }
.notes { display: flex; flex: 1 1 100%; flex-wrap: wrap; justify-content: space-between; gap: 0 0.75rem; margin-block: -0.25rem -0.4rem; }
.notes p { margin: 0; font-size: 0.8rem; }
#stop-times { flex: 1 1 26rem; min-width: 0; font-variant-numeric: tabular-nums; text-align: end; white-space: nowrap; }

@media (max-width: 1100px) {
  #stop-times { flex-basis: 100%; text-align: start; }
}

@media (max-width: 480px) {
  #stop-times { font-size: 0.75rem; }
  .path-bar { align-items: end; column-gap: 0.5rem; }
}
