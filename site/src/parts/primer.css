.primer {
  display: grid;
  grid-template-columns: repeat(auto-fit, minmax(14rem, 1fr));
  gap: 20px;
  margin: 0;
  padding: 0;
  list-style: none;
}

li { margin: 0; }
svg { width: 100%; height: 6rem; border-radius: 12px; background: #dcc9a6; }
.arrow { fill: none; stroke: #7d6542; stroke-width: 2.5; stroke-linecap: round; stroke-linejoin: round; }
h3 { margin: 8px 0 4px; font-size: 1.1rem; }
p { margin: 0; color: var(--muted-foreground); font-size: 0.95rem; }
