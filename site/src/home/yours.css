.new {
  display: grid;
  place-content: center;
  gap: 8px;
  padding: 18px;
  border: 2px dashed var(--border);
  border-radius: 14px;
}

.new > :global(svg) { justify-self: center; width: 2.4rem; height: 2.4rem; margin-bottom: 6px; color: #ffc93c; }

.originals { display: grid; grid-template-columns: repeat(auto-fill, minmax(min(9.5rem, 45%), 1fr)); gap: 10px; }

.original {
  display: grid;
  grid-template-columns: minmax(0, 1fr);
  align-content: start;
  gap: 0;
  padding: 8px 10px;
  border-radius: 12px;
  background: var(--background);
  font-weight: 600;
  overflow-wrap: anywhere;
  text-align: start;
  white-space: normal;
}

.original:hover { background: #2c385a; }
.original svg { width: 100%; height: auto; margin-bottom: 4px; aspect-ratio: 16 / 9; }
.original small { color: var(--muted-foreground); font-weight: 400; }
