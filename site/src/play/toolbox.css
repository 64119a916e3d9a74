.tools { display: flex; justify-content: center; gap: 4px; }

.picture { width: 100%; height: 100%; }
.rubber { fill: #323a4d; stroke: #aab4c6; stroke-width: 3; }
.chevrons { fill: none; stroke: #c9d2e3; stroke-width: 3.5; stroke-linecap: round; stroke-linejoin: round; }
