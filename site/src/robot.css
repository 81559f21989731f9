path { fill: none; stroke: var(--ink) }

.plate { fill: var(--paint); stroke-width: 5 }
.ink { stroke-width: 5 }
.bracket { stroke-width: 12 }

.solid { fill: var(--brass) }
.eye, .lens { fill: white; stroke: var(--ink); stroke-width: 4 }
.pupil, .pin { fill: var(--ink) }

.bone-edge { stroke-width: 17 }
.bone { stroke: var(--steel); stroke-width: 9 }
.rivet { fill: var(--brass); stroke: var(--ink); stroke-width: 4 }
.pad { fill: color-mix(in srgb, var(--tint) 45%, white); stroke: var(--ink) }
.planted .pad { fill: var(--tint) }
.idle .bone { stroke: #98a5ad }

.string { stroke: #6b4426; stroke-width: 3.5 }
.deck { stroke: #e2574c; stroke-width: 9 }
