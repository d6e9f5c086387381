.canvas { fill: #fbeac0; }
.stripes { fill: #f6d68c; }
.pool { fill: #f3cf85; }

.curb, .sawdust, .curtain, .scallop {
  fill: #b81d24;
  stroke: var(--ink);
  stroke-width: 3;
}

.sawdust { fill: #e4ae5a; }
.curtain { fill: #93131a; }
.gold { fill: var(--gold); }
.folds { fill: none; stroke: #650a11; stroke-width: 5; stroke-linecap: round; }
