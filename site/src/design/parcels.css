.parcels { display: flex; flex-direction: column; min-height: 0; border-radius: 12px; outline: none; background: var(--cream); }
header { display: flex; align-items: center; justify-content: space-between; padding: 10px 12px; }
h2 { margin: 0; font-size: 1.1rem; }
h2 small { font: 0.85rem var(--font-sans); }
h2 small, p, .place { color: var(--muted-foreground); }
p { margin: 0; padding: 4px 12px 16px; }

.parcels :global(.rows) { gap: 0; min-height: 0; margin: 0; padding: 0 6px 6px; overflow-y: auto; }
.parcels :global(.rows > li) { gap: 0; padding: 4px 0; border: 0; border-top: 1px solid var(--border); border-radius: 0; background: var(--cream); }

.parcel { flex: 1; display: grid; grid-template-columns: 2.5ch 50px minmax(0, 1fr); align-items: center; gap: 0 6px; }
.place { grid-row: span 2; text-align: end; }
.picture { grid-row: span 2; width: 50px; height: 50px; }
.controls { display: flex; align-items: center; gap: 4px; }
select { flex: auto; width: auto; min-width: 0; padding-left: 6px; }

.sheet { width: 34px; padding: 3px; }
.sheet:disabled { opacity: 0.3; }
.sheet svg { display: block; width: 28px; height: 28px; }
.sheet path { stroke: #fff; stroke-width: 2.8; stroke-linecap: round; filter: drop-shadow(0 0 1px var(--ink)); }
