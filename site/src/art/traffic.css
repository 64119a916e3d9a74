.mishap circle { fill: #b3201c; stroke: #fff; stroke-width: 2.5; }
.mishap path { stroke: #fff; stroke-width: 3; stroke-linecap: round; }
.parcel > :global(.cutaway) { scale: 1.15; }
.trail { fill: none; stroke: #ffd666; stroke-width: 5; stroke-dasharray: 0 12; stroke-linecap: round; }
.scrap { stroke: var(--ink); stroke-width: 0.8; }
