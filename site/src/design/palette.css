svg { width: 100%; height: 100%; }
text { fill: var(--cream); font-size: 30px; font-weight: 700; text-anchor: middle; }
.hopper { fill: #8a6238; }
.hopper, .gate { stroke: var(--ink); stroke-width: 2.5; stroke-linejoin: round; }
.way { fill: none; stroke: var(--cream); stroke-width: 4; stroke-linecap: round; stroke-linejoin: round; }
.gap { fill: var(--background); stroke: #aeb9d2; stroke-width: 2; stroke-dasharray: 5 5; }
