.sheet {
  background: radial-gradient(circle at 50% 40%, #26598f, var(--blueprint));
  cursor: crosshair;
  touch-action: none;
}

.sheet * { pointer-events: none }
.sheet path { fill: none }
.sheet text { font-weight: 800; text-anchor: middle }

.squares { stroke: rgb(255 255 255 / 0.13) }
.trail, .palm, .decoration { stroke: var(--chalk); stroke-width: 5 }
.decoration { stroke-width: 3.5 }
.sheet .palm-fill { fill: rgb(255 255 255 / 0.16) }
.string { stroke: rgb(255 255 255 / 0.4); stroke-width: 2; stroke-dasharray: 2 8 }

.erasing { cursor: cell }
.erasing .trail { stroke: rgb(255 150 170 / 0.5); stroke-width: 28 }

.example path { stroke: rgb(255 255 255 / 0.4); stroke-width: 4; stroke-dasharray: 3 12 }
.example text { fill: #d5e7fb; font-size: 25px }

.bone { stroke: var(--tint); stroke-width: 5 }
.as-drawn { stroke: var(--tint); stroke-width: 2.5; opacity: 0.6 }
.root, .tip { fill: var(--tint) }
.finger text { fill: var(--ink); font-size: 14px }

.knuckle {
  fill: var(--blueprint);
  stroke: var(--chalk);
  stroke-width: 3;
  transform-box: fill-box;
  transform-origin: center;
}

@media (prefers-reduced-motion: no-preference) {
  .knuckle { animation: punch 0.35s ease-out }
}

@keyframes punch {
  from { scale: 3; opacity: 0 }
}

/* A phone has room for the tools in one row, if the heading is left to screen readers. */
@media (max-width: 34rem) {
  h2 { position: absolute; clip-path: inset(50%) }
  header { justify-content: space-between }
}
