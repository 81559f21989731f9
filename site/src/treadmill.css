.treadmill { flex: none; background: linear-gradient(#cfe6e0, #e9f3ec) }
.treadmill text { fill: #4a6a68; font-size: 19px; font-weight: 700; text-anchor: middle }

.belt { fill: var(--ink) }
.stand { stroke: var(--ink); stroke-width: 9 }
.treads { stroke: var(--brass); stroke-width: 3 }
.roller { fill: var(--steel) }
.slot { stroke: var(--ink); stroke-width: 2.5 }
