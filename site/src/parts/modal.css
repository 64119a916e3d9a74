:global(dialog):has(.contents) { width: 58rem; max-width: calc(100vw - 20px); }

.contents { display: grid; gap: 16px; }
header { display: flex; align-items: center; justify-content: space-between; }
h2 { margin: 0; font-size: 1.35rem; }
