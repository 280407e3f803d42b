svg {
  display: block;
  width: 100%;
  max-width: 22rem;
  margin: 0 auto;
  border-radius: 0.3rem;
  outline: 1px solid var(--edge);
  user-select: none;
}

text {
  dominant-baseline: central;
  font-size: 6.5px;
  text-anchor: middle;
}

.spare {
  fill: var(--pencil);
  font-style: italic;
}

.roof text {
  fill: var(--ink);
  stroke: var(--wash);
  stroke-width: 2;
  stroke-linejoin: round;
  paint-order: stroke;
}

.on-quay {
  rotate: -90deg;
  scale: 0.5;
}

.on-quay .roof {
  rotate: 90deg;
  scale: 1.7;
}

.footprint {
  fill: transparent;
}

.chosen .footprint {
  fill: rgb(245 205 70 / 0.65);
}

.stuck {
  --outline: var(--red-ink);
  --outline-width: 1.5;
}

.alarm {
  fill: var(--red-ink);
}

.alarm path {
  stroke: white;
  stroke-width: 1.3;
  stroke-linecap: round;
}

/* Until a vehicle is waved on, its place is only chalked on the deck. Then it drives up. */
.expected .footprint {
  stroke: var(--island);
  stroke-width: 0.6;
  stroke-dasharray: 2 2;
}

.expected .rig {
  opacity: 0;
  translate: 0 120px;
}

.expected .roof text {
  fill: var(--island);
  stroke: none;
}

.rig {
  pointer-events: none;
}

.parked {
  cursor: grab;
}

.held {
  opacity: 0.45;
}

.carried {
  cursor: grabbing;
  filter: drop-shadow(0 2px 2px rgb(0 0 0 / 0.45));
}

.refusal rect {
  fill: var(--red-ink);
}

.refusal text {
  fill: white;
  font-size: 7.5px;
}

@media (prefers-reduced-motion: no-preference) {
  .parked,
  .rig {
    transition: translate 0.45s, rotate 0.45s, scale 0.45s, opacity 0.45s;
  }
}
