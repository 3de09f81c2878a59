.masthead { display: flex; flex-wrap: wrap; grid-column: 1 / -1; align-items: center; justify-content: space-between; gap: 0.5rem 1rem; --gap: 0.25rem; }
hgroup { display: flex; flex-wrap: wrap; align-items: baseline; gap: 0 1rem; }
h1 { margin: 0; color: var(--title); font-size: 1.3rem; }
hgroup p { margin: 0; color: var(--muted-foreground); }
.example { display: grid; padding-block: 0.25rem; }

@media (max-width: 480px) {
  .row { --gap: 0; }
  .row > :global(button:not(.icon)) { padding-inline: 0.5rem; }
}
