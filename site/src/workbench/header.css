header { grid-area: header; display: flex; align-items: center; gap: 4px; }
h1 { flex: 1; min-width: 0; margin: 0; overflow-wrap: anywhere; font-size: 1.45rem; }
h1 small { margin-right: 6px; color: var(--primary-text); font: 600 0.85rem var(--font-sans); }

.buttons { display: flex; gap: 2px; }

.targets { display: flex; gap: 18px; margin: 0 14px 0 0; padding: 0; list-style: none; }
.targets li { display: flex; align-items: center; gap: 5px; margin: 0; white-space: nowrap; }
.targets li:not(.met) { color: var(--muted-foreground); }
.targets li:not(.met) :global(svg) { filter: grayscale(1); opacity: 0.6; }

@media (max-width: 76rem) {
  h1 { font-size: 1.2rem; }
  .targets { gap: 0 12px; margin: 0; font-size: 0.85rem; }
}

@media (max-width: 58rem) {
  header { flex-wrap: wrap; }
  h1 { flex-basis: calc(100% - 4rem); }
  .targets { flex: 1; flex-wrap: wrap; }
}

@media (max-width: 36rem) {
  .targets { flex-basis: 100%; justify-content: center; }
  .buttons { flex: 1; justify-content: space-evenly; }
}
