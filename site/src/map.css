.map { position: absolute; inset: 0; width: 100%; height: 100%; overflow: visible }

/* Type shrinks with the map, whose size in its own units is set by map.stet. --least-type
   is the size that comes out a hair over 12 pixels. tan(atan2()) divides two lengths, which not
   every browser's calc() can, and declaring --map-unit has it worked out in pixels first. */
@property --map-unit { syntax: "<length>"; inherits: false; initial-value: 1px }
.map {
  --map-unit: min(100cqw / var(--map-width), 100cqh / var(--map-height));
  --least-type: calc(1px * tan(atan2(12.1px, var(--map-unit))));
}

.ring circle { fill: none; stroke: #a9bfe8; stroke-opacity: 0.3; stroke-width: 1.4 }
.ring.inner circle { stroke-opacity: 0.14 }
.ring text {
  text-anchor: middle;
  dominant-baseline: central;
  fill: #b4c3e4;
  stroke: var(--night);
  stroke-width: 7;
  stroke-linejoin: round;
  paint-order: stroke;
}
.ring .count { font: italic 600 max(32px, var(--least-type)) var(--font-heading) }
.ring .distance { font-size: max(18px, var(--least-type)); fill: #8fa0c4 }

/* On a low map, such as the strip above a phone's title, the distances would run into each other.
   These go by the window, since a container query would move every page test to Chromium. */
@media (max-height: 420px) { .ring:nth-of-type(even) .distance { display: none } }
@media (max-height: 260px) { .ring .distance { display: none } }

/* This is where title.css puts the title under the map. */
@media (max-width: 700px) and (orientation: portrait) {
  .ring.by-title:nth-of-type(even) .distance { display: none }
}

.storm.past { opacity: 0.22; transition: opacity 1s }
.unlit :global(.fork:not(.met, .missed)) { opacity: 0.3; transition-duration: 1.5s }

@media (forced-colors: active) { .ring:not(.inner) circle { stroke-opacity: 0.7 } }
