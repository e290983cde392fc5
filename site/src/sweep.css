path { fill: none; stroke: var(--drummer); stroke-linecap: round }

.sweep { opacity: 0.35; transition: opacity 0.2s }
.sweep.heard { opacity: 1 }
.wash { fill: var(--drummer); fill-opacity: 0.045; stroke: var(--drummer); stroke-opacity: 0.4; stroke-width: 2 }
.edge { stroke-width: 5; stroke-dasharray: 0 12 }

.mark { stroke-width: 3.5; stroke-opacity: 0.8; animation: land 0.5s ease-out }

@keyframes land { from { stroke: white; stroke-width: 16 } }
