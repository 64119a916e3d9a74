.screen {
  display: grid;
  grid-template: "header header" auto "main side" minmax(0, 1fr) / minmax(0, 1fr) 23rem;
  gap: 10px 20px;
  height: 100dvh;
  min-height: 37rem;
  padding: 10px 16px 14px;
}

/* A design has a bar, which switches between designing and playing. */
.screen:has(> :global(.bar)) {
  grid-template: "header header" auto "main bar" auto "main side" minmax(0, 1fr) / minmax(0, 1fr) 23rem;
}

main {
  grid-area: main;
  display: grid;
  grid-template: auto minmax(0, 1fr) / minmax(0, 1fr);
  gap: 8px;
}

/* The verdict lies over the brief, so that the floor doesn't move when a run ends. */
.notice { display: grid; min-height: 3.25rem; }
.notice > :global(*) { grid-area: 1 / 1; display: grid; }
.notice > :global(:empty) { pointer-events: none; }
.brief { margin: 0; font-size: 1.05rem; }
.covered { visibility: hidden; }

aside { grid-area: side; display: flex; flex-direction: column; gap: 10px; min-height: 0; }

/* On a narrow screen the page scrolls, with the manifest and the bill under the floor. */
@media (max-width: 58rem) {
  .screen {
    grid-template: "header" "main" "side" / minmax(0, 1fr);
    align-content: start;
    height: auto;
    padding: 8px;
  }

  .screen:has(> :global(.bar)) { grid-template: "header" "bar" "main" "side" / minmax(0, 1fr); }
  main { grid-template-rows: none; }
  .brief { font-size: 0.95rem; }
}
