.shadow { fill: #0004; }
.housing { fill: #273049; stroke: var(--ink); stroke-width: 2; }
.unwrapper .housing { fill: #e9edf5; }
.spout { fill: #c9d2e3; stroke: var(--ink); stroke-width: 1.5; stroke-linejoin: round; }

.sheet { stroke: var(--ink); stroke-width: 1.2; stroke-linejoin: round; }
.plus { stroke: #fff; stroke-width: 3.5; stroke-linecap: round; filter: drop-shadow(0 0 1px var(--ink)); }
.scissors { fill: none; stroke: var(--ink); stroke-width: 2.8; stroke-linecap: round; }

.eye { fill: #fff; }
.iris { stroke: var(--ink); stroke-width: 1.5; }
.turn { stroke: #fff; stroke-width: 2; stroke-linejoin: round; }
.ribbon { stroke: var(--ribbon); stroke-width: 2.5; }
