.workshop { position: relative; border-bottom: 3px solid var(--ink); background: #bfe0d8 }

hgroup { position: absolute; z-index: 1; top: 1.3vw; left: 2.5vw }
h1 { margin: 0; font-size: min(2.5vw, 2.3rem); font-weight: 900; line-height: 1.15 }
hgroup p { max-width: 28rem; margin: 0.2rem 0 0; color: #2f4f52; line-height: 1.35 }

.pause { position: absolute; right: 0.5rem; bottom: 0.5rem; border: 2px solid var(--ink); background: var(--paper) }

.shadow { fill: rgb(80 45 10 / 0.2) }

.name {
  fill: var(--ink);
  stroke: var(--paper);
  stroke-width: 3.5;
  paint-order: stroke;
  font-size: 12px;
  font-weight: 800;
  text-anchor: middle;
  text-rendering: geometricPrecision;
}

@media (prefers-reduced-motion: no-preference) {
  .on-bench { transform-box: fill-box; transform-origin: bottom; animation: arrive 0.45s cubic-bezier(0.3, 1.7, 0.6, 1) }
}

@keyframes arrive {
  from { scale: 0 }
}

@media (max-width: 1180px) {
  hgroup { position: static; padding: 0.8rem 1rem 0 }
  h1 { font-size: clamp(1.25rem, 4vw, 2rem) }
  hgroup p { max-width: none }
}
