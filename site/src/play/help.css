:global(dialog):has(.contents) { width: 58rem; max-width: calc(100vw - 20px); }
:global(dialog):has(.hint) { width: 44rem; }

.contents { display: grid; gap: 16px; }
header { display: flex; align-items: center; justify-content: space-between; }
h2 { margin: 0; font-size: 1.35rem; }
h3 { margin: 0 0 6px; font-size: 1.1rem; }
p { margin: 0; }
ul { margin: 0 0 14px; padding-left: 1.2em; }

.halves { display: grid; grid-template-columns: repeat(auto-fit, minmax(16rem, 1fr)); gap: 16px 32px; }
.hint { font-size: 1.1rem; }
button { justify-self: start; }
svg { width: 100%; }
