.wall { fill: #bfe0d8 }
.wainscot { fill: #9cc9c1 }
.skirting { fill: #5f948f }
.floor { fill: #dfb078 }
.seam { fill: none; stroke: #c4925a; stroke-width: 2 }
.peg { fill: #b08a55 }

.edged { stroke: var(--ink); stroke-width: 2.2 }
.pine { fill: #eccb94 }
.oak { fill: #a8693a }
.steel { fill: var(--steel) }
.brass, .lit { fill: var(--brass) }
.red { fill: #e2574c }
.green { fill: #7cbf78 }
.sky { fill: #8fcdf2 }
.cloud { fill: white }
.doorway { fill: #33261f }

.frame { fill: none; stroke: var(--paper); stroke-width: 6 }
.arm { fill: none; stroke: var(--ink); stroke-width: 6 }
.beam { fill: rgb(255 246 190 / 0.5) }

text { fill: var(--ink); font-size: 14px; font-weight: 800; text-anchor: middle }
.arrivals { font-size: 32px; font-variant-numeric: tabular-nums }

/* These would be behind the title in a smaller window. */
@media (max-width: 1650px) {
  .far { display: none }
}
