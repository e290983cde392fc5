.landscape, .landscape > * { position: absolute; inset: 0 }
.landscape { overflow: hidden; background: radial-gradient(120% 110% at 50% 100%, #112334, #0d1730 55%, #0d1028) }

/* These have layers of their own, so that the map can move without their being painted again. */
.light, svg { will-change: opacity }
.light { background: radial-gradient(85% 110% at 50% 5%, #8f9cf0, #4a5aa8 45%, #22305c) }
svg { width: 100%; height: 100%; overflow: visible }

path { fill: none; stroke-linecap: round; stroke-linejoin: round }
.contours { stroke: #6fa39a; stroke-opacity: 0.13; stroke-width: 1.5 }
.fields path { fill: #54713e; fill-opacity: 0.13 }
.fields .furrows { fill: none; stroke: #8aa460; stroke-opacity: 0.08; stroke-width: 70; stroke-dasharray: 3 9; stroke-linecap: butt }
.water { opacity: 0.15 }
.river { stroke: #4f9be8; stroke-width: 11 }
.lake { fill: #4f9be8 }
.lane { stroke: #b49b78; stroke-opacity: 0.22; stroke-width: 4; stroke-dasharray: 10 9 }
.woods { stroke: #03101a; stroke-opacity: 0.4; stroke-width: 22 }
.treetops { stroke: #3f8f86; stroke-opacity: 0.17; stroke-width: 12; translate: -1px -3px }
.windows { stroke: var(--drummer); stroke-opacity: 0.45; stroke-width: 5; stroke-linecap: square }

.clouds {
  inset: 0 -15%;
  background:
    radial-gradient(22% 20% at 22% 0, #3b3f74b0, transparent),
    radial-gradient(20% 27% at 43% -3%, #4b4a8aa0, transparent),
    radial-gradient(24% 19% at 62% 0, #343b6cc0, transparent),
    radial-gradient(18% 26% at 84% 0, #41407aa0, transparent);
  animation: drift 26s ease-in-out infinite alternate;
}

.rain {
  --tile: 420px;
  inset: calc(-1 * var(--tile)) -12% 0;
  background: url(./rain.svg) 0 0 / var(--tile);
  opacity: 0.3;
  animation: fall 0.62s linear infinite;
  transform: skewX(-9deg);
}
.rain.far { --tile: 260px; opacity: 0.2; animation-duration: 0.7s }

@keyframes drift { from { translate: -5% } to { translate: 5% } }
@keyframes fall { to { transform: skewX(-9deg) translateY(var(--tile)) } }

@media (prefers-reduced-motion: reduce) {
  .clouds, .rain { animation: none }
  .light { filter: opacity(0.2) }
}
