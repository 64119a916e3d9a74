:global(dialog[open]):has(.share) { width: 38rem; }
p { margin: 0; }
textarea { max-height: 11rem; background: var(--background); font: 0.85rem/1.4 ui-monospace, monospace; word-break: break-all; }
