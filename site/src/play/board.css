.guide { fill: none; stroke: #6b5532; stroke-width: 5; stroke-dasharray: 8 12; stroke-linecap: round; }

.carried { filter: drop-shadow(0 5px 4px #0008); pointer-events: none; }
.carried > rect { fill: #fff5; stroke: var(--primary); stroke-width: 4; }
.carried.refused { opacity: 0.7; }
.carried.refused > rect { fill: none; stroke: #8f9bb0; stroke-dasharray: 7 7; }

@media (prefers-reduced-motion: no-preference) {
  .guide { animation: march 0.7s linear infinite; }
}

@keyframes march { to { stroke-dashoffset: -20; } }
