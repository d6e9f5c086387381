.person, .balloon {
  fill: #fffaea;
  stroke: var(--ink);
  stroke-width: 2.4;
  stroke-linecap: round;
  stroke-linejoin: round;
}

.ink { fill: var(--ink); }
.coat { fill: #c0202a; }
.gold { fill: var(--gold); }
.teal { fill: var(--teal); }
.wood { fill: #c48a45; }
.skin { fill: #f6cba4; }
.pearls { fill: none; stroke: #fffaea; stroke-width: 6; stroke-dasharray: 0 7.4; }
.stripes { fill: none; stroke: var(--teal); stroke-width: 3.5; }

text {
  fill: var(--ink);
  stroke: none;
  font-family: var(--font-ring);
  text-anchor: middle;
}

.loud { fill: var(--red); font-size: 32px; font-weight: 700; }
