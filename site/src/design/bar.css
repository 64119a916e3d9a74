.bar { grid-area: bar; display: flex; gap: 10px; }
.modes { flex: 1; display: flex; }
.modes button { flex: 1; height: 2.3rem; font-weight: 700; }
.modes [aria-pressed="true"] { background: #dcc9a6; color: var(--ink); }
.bar > :global(button) { height: auto; padding-inline: 18px; font-weight: 700; }
