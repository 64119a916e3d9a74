svg { flex: none; height: 1.25em; overflow: visible; }
path { fill: #0003; stroke: #8793b0; stroke-width: 1.3; stroke-linejoin: round; }
.earned { fill: #ffc93c; stroke: #ffe08a; transform-box: fill-box; transform-origin: center; }
