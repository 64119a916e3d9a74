.screen {
  display: grid;
  grid-template: "header header" auto "main side" minmax(0, 1fr) / minmax(0, 1fr) 23rem;
  gap: 10px 20px;
  height: 100dvh;
  min-height: 37rem;
  padding: 10px 16px 14px;
}

header { grid-area: header; display: flex; align-items: center; gap: 4px; }
h1 { flex: 1; margin: 0; font-size: 1.45rem; }
h1 small { margin-right: 6px; color: var(--primary-text); font: 600 0.85rem var(--font-sans); }

main {
  grid-area: main;
  display: grid;
  grid-template: auto minmax(0, 1fr) / minmax(0, 1fr);
  gap: 8px;
}

.brief { margin: 0; font-size: 1.05rem; }

aside { grid-area: side; display: flex; flex-direction: column; gap: 10px; }
