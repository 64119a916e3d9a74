path { fill: none; }
.rails { stroke: #8f9bb0; stroke-width: 36; }
.rubber { stroke: #323a4d; stroke-width: 30; }
.slats { stroke: #454f66; stroke-width: 26; stroke-dasharray: 2 10; }
.chevron { stroke: #c9d2e3; stroke-width: 3; stroke-linecap: round; stroke-linejoin: round; }

@media (prefers-reduced-motion: no-preference) {
  :global(.rolling) .slats { animation: roll 0.2s linear infinite; }
}

@keyframes roll { to { stroke-dashoffset: -12; } }
