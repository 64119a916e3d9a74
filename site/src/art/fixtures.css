text { font-weight: 700; text-anchor: middle; }
.mouth, .hopper, .walls, .chimney, .roof, .barrier, .hinge, .sign {
  stroke: var(--ink);
  stroke-width: 2;
  stroke-linejoin: round;
}

.mouth { fill: #5b4630; }
.hopper { fill: #8a6238; }
.numeral { fill: var(--cream); font-size: 24px; }
.label { fill: var(--cream); }
.bound-for { fill: var(--ink); font-size: 11.5px; }
.crowded { font-size: 9.5px; }

.deck { fill: #5d6984; }
.post { stroke: #8f9bb0; stroke-width: 4; }
.sign { stroke: var(--cream); stroke-width: 1.2; }
.lowered { translate: 0 10px; }
.sign-yard { fill: #7d6542; }
.sign-red { fill: #b92f2b; }
.sign-green { fill: #1c7444; }
.sign-blue { fill: #2657b8; }
.sign-gold { fill: #8f6206; }
.country { fill: #fff; font-size: 11.5px; }
.chevron { fill: none; stroke: #c9d2e3; stroke-width: 3; stroke-linecap: round; stroke-linejoin: round; }
.hinge { fill: var(--cream); }

.walls { fill: var(--cream); }
.chimney { fill: #8a6238; }
.doorway { fill: var(--ink); }
.address { fill: var(--cream); font-size: 19px; }

.barrier { transform-box: fill-box; transform-origin: top; transition: scale 0.15s; }
.open .barrier { scale: 1 0.15; }

.lit .doorway { fill: #ffc93c; stroke: var(--ink); stroke-width: 2; }
.lit .address { fill: var(--ink); }
.tally { transform-box: fill-box; transform-origin: center; animation: pop 0.4s; }
.tally circle { fill: #1c7444; stroke: #fff; stroke-width: 2; }
.tally text { fill: #fff; font-size: 14px; }
