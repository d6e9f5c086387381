.ropes { stroke: var(--ink); stroke-width: 3; }
.board { fill: var(--ink); }
.trim { fill: none; stroke: var(--gold); stroke-width: 2; }

.column { color: var(--gold); fill: #55151a; }
.nought { color: #a8713a; }
.full { color: #fff; fill: #d9272d; }

text {
  fill: var(--cream);
  font: italic 700 21px var(--font-ring);
  text-anchor: middle;
}
