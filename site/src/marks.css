.mark, .tag { --paint: var(--brass); --letter: var(--ink) }
.refused { --paint: #c8431f; --letter: white }
.blank { --paint: var(--steel) }

.mark rect { fill: var(--paint); stroke: var(--ink); stroke-width: 2 }
.mark text { fill: var(--letter); font-size: 18px; font-weight: 800; text-anchor: middle }

.tag { flex: none; width: 1.25rem; border-radius: 4px; background: var(--paint); color: var(--letter); font-weight: 800; line-height: 1.25rem; text-align: center }

.objection { display: flex; align-items: start; gap: 0.4rem; margin: 0; font-size: 0.85rem; line-height: 1.25rem }

.chosen { fill: none; stroke: var(--brass); stroke-width: 18; opacity: 0.55 }
#tapped { fill: none; stroke: var(--chalk); stroke-width: 2 }
