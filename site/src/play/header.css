header { grid-area: header; display: flex; align-items: center; gap: 4px; }
h1 { flex: 1; margin: 0; font-size: 1.45rem; }
h1 small { margin-right: 6px; color: var(--primary-text); font: 600 0.85rem var(--font-sans); }

.buttons { display: flex; gap: 2px; }

.targets { display: flex; gap: 18px; margin: 0 14px 0 0; padding: 0; list-style: none; }
.targets li { display: flex; align-items: center; gap: 5px; margin: 0; white-space: nowrap; }
.targets li:not(.met) { color: var(--muted-foreground); }
.targets li:not(.met) :global(svg) { filter: grayscale(1); opacity: 0.6; }
