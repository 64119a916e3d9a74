.guide { fill: none; stroke: #6b5532; stroke-width: 5; stroke-dasharray: 8 12; stroke-linecap: round; }

@media (prefers-reduced-motion: no-preference) {
  .guide { animation: march 0.7s linear infinite; }
}

@keyframes march { to { stroke-dashoffset: -20; } }
