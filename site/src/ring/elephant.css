.pound {
  fill: #a4abb8;
  stroke: var(--ink);
  stroke-width: 3.5;
  stroke-linecap: round;
  stroke-linejoin: round;
}

.far { fill: #7f8797; }
.ink { fill: var(--ink); }
.ivory { fill: #fffaea; }
.gold { fill: var(--gold); }
.red { fill: #c0202a; }
.pink { fill: #e5a5a0; stroke: none; }
.braid { fill: none; stroke: var(--gold); stroke-width: 5; }
.beading { fill: none; stroke: #9a6410; stroke-width: 4; stroke-dasharray: 0 8.64; }

.fringe {
  fill: none;
  stroke: var(--gold);
  stroke-width: 22;
  stroke-dasharray: 6 4;
  stroke-linecap: butt;
}

text {
  fill: var(--ink);
  stroke: none;
  font: 700 74px var(--font-ring);
  text-anchor: middle;
}
