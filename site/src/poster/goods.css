.goods {
  fill: #fffaea;
  stroke: var(--ink);
  stroke-width: 2.4;
  stroke-linecap: round;
  stroke-linejoin: round;
}

.teal { fill: var(--teal); }
.gold { fill: var(--gold); }
.red { fill: #c0202a; }
.brown { fill: #c46a25; }
.brown-paper { fill: #b98a52; }
.string { fill: none; stroke: #fffaea; }
.pink { fill: #e88a86; }
.silver { fill: #dde3e6; }
