.land-yard { --ground: #dcc9a6; --rim: #b79b6e; --side: #7d6542; }
.land-red { --ground: #f0bdb4; --rim: url(#paper-red); --side: #7f2422; }
.land-green { --ground: #b1d9b6; --rim: url(#paper-green); --side: #175433; }
.land-blue { --ground: #b2cdf0; --rim: url(#paper-blue); --side: #1d4088; }
.land-gold { --ground: #f6dc8e; --rim: url(#paper-gold); --side: #93650c; }

path { stroke-linejoin: round; }
.side { fill: var(--side); stroke: var(--side); stroke-width: 16; translate: 0 6px; }
.rim { stroke: var(--rim); stroke-width: 16; }
.top { fill: var(--ground); stroke: var(--ground); stroke-width: 4; }
.squares { fill: url(#squares); }

.verge { stroke: var(--rim); stroke-width: 6; }
.fence { stroke: var(--ink); stroke-width: 2; stroke-dasharray: 6; }
.swatch { fill: var(--ground); stroke: var(--rim); stroke-width: 10; }
.gaps { opacity: 0.3; }
