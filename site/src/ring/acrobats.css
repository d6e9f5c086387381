.body {
  fill: var(--ink);
  stroke: var(--ink);
  stroke-width: 1.6;
  stroke-linecap: round;
  stroke-linejoin: round;
}

text {
  stroke: none;
  font-family: var(--font-ring);
  font-weight: 700;
  text-anchor: middle;
  text-rendering: geometricPrecision;
}

.beading {
  fill: none;
  stroke-opacity: 0.4;
  stroke-width: 1.2;
  stroke-dasharray: 0.1 2.8;
}

.skin { fill: #f6cba4; }
.flushed { fill: #f19a84; }
.cheeks { stroke: #ec7f6d; stroke-width: 3.6; }
.eyes { stroke-width: 2.3; }
.spots { stroke-width: 3; }

@media (prefers-reduced-motion: no-preference) {
  .worried { animation: tremble 110ms linear infinite alternate; }
}

@keyframes tremble {
  from { transform: translateX(-0.9px) rotate(-1.5deg); }
  to { transform: translateX(0.9px) rotate(1.5deg); }
}
