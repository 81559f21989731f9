/* Each tool has its name under its picture, so that they all fit in one row. */
.segmented button { flex-direction: column; gap: 0; height: auto; min-width: 2.75rem; padding: 0.2rem; font-size: 0.78rem; line-height: 1.2 }
header { column-gap: 0.2rem; padding-block: 0.25rem }
header > button { padding-inline: 0.5rem }

/* This keeps to one line, so that a hint never moves the sheet under the pointer. */
.coach { margin: 0; padding: 0.15rem 0.9rem; background: #143558; color: var(--chalk); font-size: min(0.9rem, 3.4vw); line-height: 1.3rem; text-align: center }
.coach.missed { background: var(--brass); color: var(--ink) }

.reading { flex: 1 1 19rem }
.tally { margin: 0 }

.sheet {
  background: radial-gradient(circle at 50% 40%, #26598f, var(--blueprint));
  cursor: crosshair;
  touch-action: none;
}

.sheet * { pointer-events: none }
.sheet path { fill: none }
.sheet text { font-weight: 800; text-anchor: middle }

.squares { stroke: rgb(255 255 255 / 0.13) }
.trail, .palm, .decoration { stroke: var(--chalk); stroke-width: 5 }
.decoration { stroke-width: 3.5 }
.sheet .palm-fill { fill: rgb(255 255 255 / 0.16) }
.string { stroke: rgb(255 255 255 / 0.4); stroke-width: 2; stroke-dasharray: 2 8 }

.erasing { cursor: cell }
.erasing .trail { stroke: rgb(255 150 170 / 0.5); stroke-width: 28 }

.moving { cursor: move }

.blade { stroke: #ff9482; stroke-width: 4; stroke-dasharray: 10 9 }
.range { fill: rgb(255 255 255 / 0.2); stroke: var(--brass); stroke-width: 2 }

.example path { stroke: rgb(255 255 255 / 0.4); stroke-width: 4; stroke-dasharray: 3 12 }
.example text { fill: #d5e7fb; font-size: 25px }

.bone { stroke: var(--tint); stroke-width: 5 }
.as-drawn { stroke: var(--tint); stroke-width: 2.5; opacity: 0.6 }
.root, .tip { fill: var(--tint) }
.finger text { fill: var(--ink); font-size: 14px }

.knuckle {
  fill: var(--blueprint);
  stroke: var(--chalk);
  stroke-width: 3;
  transform-box: fill-box;
  transform-origin: center;
}

@media (prefers-reduced-motion: no-preference) {
  .knuckle { animation: punch 0.35s ease-out }
}

@keyframes punch {
  from { scale: 3; opacity: 0 }
}

#board { container-type: inline-size }

/* A narrow board has room for the tools in one row, if the heading is left to screen readers. */
@container (28rem <= width < 37.5rem) {
  h2 { position: absolute; clip-path: inset(50%) }
  header { justify-content: space-between }
}

/* On a phone, they have a row to themselves. */
@container (width < 28rem) {
  header { row-gap: 0.1rem; padding-bottom: 0.4rem }
  .segmented { order: 1; width: 100% }
  .segmented button { flex: 1 }
}

/* On a sideways phone, the sheet leaves room for the tools above it, and at each side for a swipe that scrolls. */
@media (orientation: landscape) and (width >= 30rem) and ((width <= 56rem) or (height <= 30rem)) {
  header.bar { flex-wrap: nowrap }
  .sheet { max-width: max(370px, min((100svh - 6rem) * 1.6, 100% - 88px)); margin-inline: auto }
}
