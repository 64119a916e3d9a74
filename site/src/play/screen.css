.screen {
  display: grid;
  grid-template: "header header" auto "main side" minmax(0, 1fr) / minmax(0, 1fr) 23rem;
  gap: 10px 20px;
  height: 100dvh;
  min-height: 37rem;
  padding: 10px 16px 14px;
}

header { grid-area: header; display: flex; align-items: center; gap: 4px; }
h1 { flex: 1; margin: 0; font-size: 1.45rem; }
h1 small { margin-right: 6px; color: var(--primary-text); font: 600 0.85rem var(--font-sans); }

main {
  grid-area: main;
  display: grid;
  grid-template: auto minmax(0, 1fr) / minmax(0, 1fr);
  gap: 8px;
}

/* The verdict lies over the brief, so that the floor doesn't move when a run ends. */
.notice { display: grid; min-height: 3.25rem; }
.notice > * { grid-area: 1 / 1; display: grid; }
.notice > :empty { pointer-events: none; }
.brief { margin: 0; font-size: 1.05rem; }
.covered { visibility: hidden; }

.targets { display: flex; gap: 18px; margin: 0 14px 0 0; padding: 0; list-style: none; }
.targets li { display: flex; align-items: center; gap: 5px; margin: 0; white-space: nowrap; }
.targets li:not(.met) { color: var(--muted-foreground); }
.targets li:not(.met) :global(svg) { filter: grayscale(1); opacity: 0.6; }

aside { grid-area: side; display: flex; flex-direction: column; gap: 10px; }
