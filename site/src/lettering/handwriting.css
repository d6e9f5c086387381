.handwriting {
  display: block;
  overflow: visible;
  fill: none;
  stroke: var(--pen, #1d2a5c);
  stroke-width: 1.6;
  stroke-linecap: round;
  stroke-linejoin: round;
}
