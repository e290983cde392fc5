path, circle { fill: none; stroke-linecap: round; stroke-linejoin: round }

.haze { stroke: #7f8cff; stroke-width: 26; stroke-opacity: 0.1 }
.glow { stroke: #8a9cff; stroke-width: 10; stroke-opacity: 0.4 }
.twigs { stroke: #b9c6ff; stroke-width: 1.1; stroke-opacity: 0.6 }
.branches { stroke: #d9e1ff; stroke-width: 2.4 }
.trunk { stroke: #eef1ff; stroke-width: 4.2 }

.fork { color: var(--storm); transition: opacity 0.4s }
.fork .halo { fill: url(#storm-glow) }
.fork .core { fill: white; stroke: currentColor; stroke-width: 2.5 }
.fork .burst { stroke: currentColor; stroke-width: 1.5; opacity: 0.6 }
.fork .tie { stroke: currentColor; stroke-width: 2.5; stroke-dasharray: 2 7 }
.fork.yours { color: var(--drummer) }
.fork.yours .halo { fill: url(#lamp-glow) }
.fork.met { color: var(--perfect) }
.fork.met .core { fill: currentColor }
.fork.met .burst { scale: 5; opacity: 0; transition: scale 0.7s ease-out, opacity 0.7s }
.fork.missed { color: var(--miss); opacity: 0.6 }
.fork.missed .core { fill: var(--night) }
.fork.met .halo, .fork.missed .halo { fill: none }

.front { stroke: var(--storm) }
.wave { stroke-width: 1.2; stroke-opacity: 0.14 }
.wake { stroke-width: 2; stroke-opacity: 0.35 }
.crest { stroke-width: 4.5; stroke-opacity: 0.9 }
.spark { fill: white; stroke-width: 9; stroke-opacity: 0.4 }
.approach { stroke-width: 3 }
