p { margin: 0 }
.verdict { line-height: 1.35 }
footer, .excuse { color: #5d6770 }
footer, li { font-size: 0.85rem }
footer { display: flex; flex-wrap: wrap; justify-content: space-between; gap: 0 1rem }
.order { max-height: 2lh; overflow-y: auto }

/* A long chart is cut through the middle of a row, which shows that it scrolls. */
.scroller { max-height: 11.9rem; overflow-y: auto }
.chart { --labels: 5.8rem; position: relative }

ol { display: grid; gap: 0.2rem; margin: 0; padding: 0; list-style: none }

li {
  display: grid;
  grid-template-columns: 1.6rem calc(var(--labels) - 1.6rem) 1fr;
  align-items: center;
  margin: 0;
  line-height: 1.2rem;
}

.numeral { width: 1.2rem; border-radius: 50%; background: var(--tint); font-size: 0.72rem; font-weight: 800; text-align: center }
.excuse { z-index: 1; grid-column: span 2; background: var(--paper); font-style: italic }

svg { width: 100%; height: 0.8rem; border-radius: 4px; background: #3a4a58; fill: var(--tint) }

.sweep { position: absolute; inset: 0 0 0 var(--labels); overflow: hidden }
.now { position: absolute; inset-block: 0; width: 3px; margin-left: -1px; background: #c8431f }
