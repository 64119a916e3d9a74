.mishap circle { fill: #b3201c; stroke: #fff; stroke-width: 2.5; }
.mishap path { stroke: #fff; stroke-width: 3; stroke-linecap: round; }
.parcel > :global(.cutaway) { scale: 1.15; }
.scrap { stroke: var(--ink); stroke-width: 0.8; }
