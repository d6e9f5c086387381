.wood-type {
  display: block;
  width: 100%;
  max-height: var(--type-height, none);
  overflow: visible;
  fill-rule: evenodd;
  stroke: var(--type-shade, var(--ink));
  stroke-width: 5;
  stroke-linejoin: round;
  paint-order: stroke;
}

.face { fill: currentColor; }

.shade {
  fill: var(--type-shade, var(--ink));
  translate: 4px 5px;
}
