.stage { display: grid; grid-template-columns: 2fr 3fr; gap: var(--gutter); }
.pinned { position: fixed; z-index: 1; }
.compass { fill: #8593bd; font-size: 11px; letter-spacing: 0.16em; text-anchor: middle; }
.person { fill: url(#skylight); }

@media (max-width: 700px) {
  .stage { grid-template-columns: 1fr; }
}
