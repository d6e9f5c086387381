.handwriting {
  display: block;
  max-width: 100%;
  overflow: visible;
  fill: none;
  stroke: var(--pen, #1d2a5c);
  stroke-width: 1.6;
  stroke-linecap: round;
  stroke-linejoin: round;
}

/* A high-contrast theme recolours the paper, but leaves a drawing's strokes alone. */
@media (forced-colors: active) {
  .handwriting { stroke: CanvasText; }
}
