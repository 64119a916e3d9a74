.face, rect { stroke: var(--ink); stroke-width: 1; stroke-linejoin: round; }
.shade { fill: #0003; }
.ribbon { fill: var(--ribbon); }
text { fill: var(--ink); font-size: 16px; font-weight: 700; text-anchor: middle; }
