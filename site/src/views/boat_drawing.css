.sea {
  fill: #d3e1d9;
}

.ripple {
  fill: none;
  stroke: #7fa3a3;
  stroke-width: 0.6;
}

.land {
  fill: var(--wash);
  stroke: var(--island);
  stroke-width: 0.7;
}

.quay {
  fill: #e2d6b6;
}

.coping {
  stroke: #a3946d;
  stroke-width: 2.5;
  stroke-dasharray: 9 0.8;
}

.house,
.ramp,
.side-deck {
  fill: #efe6cc;
  stroke: var(--ink);
  stroke-width: 0.5;
}

.hull {
  fill: #fcf7e6;
  stroke: var(--ink);
  stroke-width: 2;
}

.lane {
  fill: #f1e9d0;
  stroke: var(--pencil);
  stroke-width: 0.4;
}

.hatch {
  stroke: var(--pencil);
  stroke-width: 0.3;
  opacity: 0.5;
}

text {
  fill: var(--pencil);
  font-size: 6.5px;
  text-anchor: middle;
}

.caption,
.boat-name {
  letter-spacing: 0.2em;
  text-transform: uppercase;
}

.side-deck-name {
  fill: var(--ink);
  font-style: italic;
}

.island-name {
  fill: var(--ink);
  font-size: 11px;
  font-style: italic;
  letter-spacing: 0.08em;
}

@media (prefers-reduced-motion: no-preference) {
  .shore {
    animation: come-in 0.7s ease-out;
  }
}

@keyframes come-in {
  from {
    translate: 0 -40px;
  }
}
