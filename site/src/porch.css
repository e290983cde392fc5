path { fill: none; stroke-linecap: round; stroke-linejoin: round }

.lamplight { fill: url(#lamp-glow); opacity: 0.55 }
.steps { fill: #33261f; stroke: #1d1512; stroke-width: 2 }
.boards { fill: #45311f }
.seam { stroke: #291c14; stroke-width: 1.6 }
.rail { stroke: #86674a; stroke-width: 6 }
.post { fill: #a88660 }
.lantern { fill: #fff3cf; stroke: #5b3d1d; stroke-width: 4 }
.mug { fill: #3a2113; stroke: #e4d9c4; stroke-width: 3 }

.cat, .cat path { fill: #17141c }
.cat .rug { fill: #7d3f3a; stroke: #b9805a; stroke-width: 3; stroke-dasharray: 5 3 }
.cat .tail { fill: none; stroke: #17141c; stroke-width: 7 }

.lugs { fill: none; stroke: #aab2c4; stroke-width: 7; stroke-dasharray: 6 20.7 }
.skin { fill: #e6dcc6; stroke: #9c3f35; stroke-width: 5 }
.dot { fill: #2a3350 }
.ripple { fill: none; stroke: var(--drummer); stroke-width: 3; opacity: 0 }

.sleeve { stroke: #2c6468; stroke-width: 17 }
.coat { fill: #357579 }
.hand { fill: #c98e64 }
.brim { fill: #d9a441 }
.crown { fill: #eabb5c; stroke: #6e3a26; stroke-width: 4 }
.stick { stroke: #c08a48; stroke-width: 5; transform-origin: 37px 46px; rotate: 5deg }

.struck .ripple { animation: ripple 0.45s ease-out }
.struck .skin { animation: ring 0.25s ease-out }
.struck .striking { animation: rebound 0.22s ease-out }

.verdict {
  text-anchor: middle;
  font: italic 700 34px var(--font-heading);
  fill: var(--tone);
  stroke: var(--night);
  stroke-width: 7;
  stroke-linejoin: round;
  paint-order: stroke;
}

@keyframes ripple { from { opacity: 1 } to { scale: 2.6 } }
@keyframes ring { from { fill: white; scale: 1.1 } }
@keyframes rebound { from { rotate: -8deg; scale: 1.2 } }
