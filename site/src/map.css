.map { position: absolute; inset: 0; width: 100%; height: 100%; overflow: visible }

.ring circle { fill: none; stroke: #a9bfe8; stroke-opacity: 0.3; stroke-width: 1.4 }
.ring.inner circle { stroke-opacity: 0.14 }
.ring text {
  text-anchor: middle;
  dominant-baseline: central;
  fill: #b4c3e4;
  stroke: var(--night);
  stroke-width: 7;
  stroke-linejoin: round;
  paint-order: stroke;
}
.ring .count { font: italic 600 32px var(--font-heading) }
.ring .distance { font-size: 18px; fill: #8fa0c4 }

.storm.past { opacity: 0.22; transition: opacity 1s }
.unlit :global(.fork:not(.met, .missed)) { opacity: 0.3; transition-duration: 1.5s }
