section { outline: none; }
h2 { margin: 0 0 14px; font-size: 1.6rem; }
h2 small { margin-left: 6px; color: var(--muted-foreground); font: 1rem var(--font-sans); }

.floors { display: grid; grid-template-columns: repeat(auto-fill, minmax(13.5rem, 1fr)); gap: 14px; }

.floor {
  display: grid;
  grid-template: auto 1fr auto / minmax(0, 1fr);
  gap: 4px;
  padding: 10px 12px 12px;
  border-radius: 14px;
  background: var(--popover);
  color: inherit;
  text-decoration: none;
  transition: background 0.15s, translate 0.15s;
}

.floor:hover { background: #2c385a; translate: 0 -3px; }
.map { width: 100%; aspect-ratio: 16 / 9; }
.record { display: flex; justify-content: space-between; gap: 4px; color: var(--muted-foreground); }
b { overflow-wrap: anywhere; }

.deletable { position: relative; display: grid; }
.deletable > :global(button) { position: absolute; top: 6px; right: 6px; background: #141c31d9; }
.deletable > :global(button:hover) { background: #71272b; }
