.drawing {
  fill: none;
  stroke: var(--ink);
  stroke-width: 0.6;
  stroke-linejoin: round;
}

.paint {
  fill: var(--wash);
  stroke: var(--outline, var(--ink));
  stroke-width: var(--outline-width, 0.7);
}

.pale {
  fill: var(--paper);
}

.glass {
  fill: #4a5c6b;
  stroke: none;
}

.windows {
  stroke: #4a5c6b;
  stroke-width: 1.5;
  stroke-dasharray: 6.5 2;
}

.tire {
  fill: #3b434b;
}

.seam {
  opacity: 0.35;
}
