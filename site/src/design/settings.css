.settings {
  display: grid;
  grid-template-columns: 1fr 1fr auto;
  gap: 8px 10px;
  padding: 10px 12px 12px;
  border-radius: 12px;
  background: #2c385a;
}

label, .stock { min-width: 0; margin: 0; gap: 3px; font-size: 0.85rem; font-weight: 600; }
.title, p { grid-column: 1 / -1; margin: 0; }
input { width: 100%; min-width: 0; background-color: var(--background); }

.stock { display: grid; grid-template-columns: repeat(4, 36px); }
.stock span { grid-column: 1 / -1; }
.stock button { padding: 0; }
.stock svg { display: block; width: 36px; height: 36px; }
.stock [aria-pressed="false"] rect { opacity: 0.3; }
.stock path { fill: none; stroke: #fff; stroke-width: 2.8; stroke-linecap: round; filter: drop-shadow(0 0 1px var(--ink)); }
