@import "stet/look";

@palette { color: #6f8dff }

:root {
  --font-size: 14px;
  --spacing: 3.5px;
  --gutter: 0.75rem;
  --room: #04060d;
  --title: #ffe2a3;
  --calm: #4fd1bd;
  --too-fast: #ff7a59;
  --out-of-range: #c39bff;
  --stop: #5cb8ff;
  scrollbar-gutter: stable;
}

/* The page is always dark on a screen, as the theater is. */
@media screen {
  :root:has(.dark) {
    --background: #090d1a;
    --card: #10162a;
    --popover: #151c35;
    --border: #242d4b;
    --muted: #1c2441;
    --secondary: #232c4d;
    --accent: #232c4d;
  }
}

.app {
  display: grid;
  grid-template-columns: minmax(0, 1fr) 20rem;
  align-content: start;
  gap: var(--gutter);
  max-width: 120rem;
  margin-inline: auto;
  padding: var(--gutter) 1rem;
}

.app > :is(main, aside) { display: flex; flex-direction: column; gap: var(--gutter); min-width: 0; }
.measurements { display: grid; flex: 1; grid-template-columns: repeat(auto-fit, minmax(min(25rem, 100%), 1fr)); gap: var(--gutter); }

.panel { min-width: 0; overflow: hidden; border: 1px solid var(--border); border-radius: 0.75rem; background: var(--card); }
.panel > header { display: flex; align-items: center; justify-content: space-between; gap: 0.75rem; min-height: 2.4rem; padding-inline: 0.875rem; }
.panel h2 { margin: 0; font-size: 0.875rem; }
.panel small { color: var(--muted-foreground); }

dialog:has(.glossary) { width: min(38rem, 100vw - 2rem); }
.glossary { display: grid; grid-template-columns: fit-content(35%) 1fr; gap: 0.5rem 1rem; }
.glossary > * { margin: 0; }

.calm { color: var(--calm); }
.too-fast { color: var(--too-fast); }
.stop { color: var(--stop); }
.out-of-range { color: var(--out-of-range); }

@media (max-width: 1000px) {
  .app { grid-template-columns: minmax(0, 1fr); }
  .app > aside { display: grid; grid-template-columns: repeat(auto-fit, minmax(17rem, 1fr)); }
}
