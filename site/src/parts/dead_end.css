main {
  display: grid;
  place-content: center;
  justify-items: center;
  gap: 14px;
  min-height: 85dvh;
  padding: 24px;
  text-align: center;
}

main > :global(svg) { width: 4rem; height: 4rem; color: #ffc93c; }
h1 { margin: 0; font-size: 2rem; }
p { max-width: 30rem; margin: 0 0 8px; color: var(--muted-foreground); font-size: 1.1rem; }
