/* A pattern in an element with `display: none` can't be used. */
.patterns { position: absolute; width: 0; height: 0; }

.red { fill: var(--red); }
.green { fill: var(--green); }
.blue { fill: var(--blue); }
.gold { fill: var(--gold); }

.line { fill: none; stroke: #fff8; stroke-width: 1.5; }
.line.thin { stroke-width: 0.9; }
.dot { fill: #fffb; }
.check { fill: #fff6; }
.square { fill: #fff4; }
