:global(dialog[open]):has(.hint) { width: 44rem; }

h3 { margin: 0 0 6px; font-size: 1.1rem; }
p { margin: 0; }
ul { margin: 0 0 14px; padding-left: 1.2em; }

.halves { display: grid; grid-template-columns: repeat(auto-fit, minmax(16rem, 1fr)); gap: 16px 32px; }
.hint { font-size: 1.1rem; }
button { justify-self: start; }
svg { width: 100%; }
