@import "stet/look";

@palette { color: #c8431f; gray: warm }

:root {
  --radius: 10px;
  --font-sans: ui-rounded, "Nunito", "Trebuchet MS", system-ui, sans-serif;
  --font-heading: var(--font-sans);

  --ink: #22303c;
  --paper: #fffaf0;
  --blueprint: #1c4775;
  --chalk: #f2f8ff;
  --steel: #d3dde3;
  --brass: #f5bd3f;
}

main { min-height: 100dvh; background: #f3e7d0; color: var(--ink) }

/* A finger has the same color on the board, on its fingertip and in the step chart. */
.tint-0 { --tint: #ffd45e }
.tint-1 { --tint: #ff9482 }
.tint-2 { --tint: #72e0b0 }
.tint-3 { --tint: #d4adff }
.tint-4 { --tint: #7dd3ff }
.tint-5 { --tint: #ffa9d4 }

.picture { display: block; width: 100%; stroke-linecap: round; stroke-linejoin: round; user-select: none }

/* What moves gets a layer of its own, so that the rest of the page isn't painted again with it. */
.parade, .treadmill, .sweep { will-change: transform }

.desk {
  display: grid;
  grid-template-columns: minmax(0, 3fr) minmax(0, 2fr);
  gap: 1.25rem;
  align-items: start;

  /* In a short window the desk is narrower, so that the whole board shows below the parade. */
  max-width: clamp(62rem, (100dvh - 422px) * 2.67 + 60px, 88rem);
  margin: 0 auto;
  padding: 0.9rem 1.25rem 3rem;
}

.panel {
  overflow: hidden;
  border: 2px solid var(--ink);
  border-radius: 16px;
  background: var(--paper);
  box-shadow: 0 4px 0 rgb(34 48 60 / 0.18);
}

.bar { display: flex; flex-wrap: wrap; align-items: center; gap: 0.4rem; min-height: 3.25rem; padding: 0.45rem 0.9rem }
.bar > :first-child { margin: 0 auto 0 0 }

/* At the bottom, toasts would cover the tally or the Send button. */
.toasts { --toasts-inset: 0.5rem 1rem auto auto }

/* A wide name breaks, or it would push its message's buttons out. */
.toast > :not(button) { overflow-wrap: anywhere }

/* The lamp is in that corner too, so toasts stop short of it. In a narrower window, that would put them over the tally. */
@media (width > 1180px) {
  .toasts { --toasts-inset: 0.5rem max(230px, 11vw) auto auto }
}

h2 { font-size: 1.1rem; font-weight: 800 }

@media (max-width: 56rem) {
  .desk { grid-template-columns: minmax(0, 1fr); gap: 0.9rem; padding: 0.75rem 0.5rem 2rem }

  /* In one column the tally scrolls past every corner, so toasts keep to the other half of the window. */
  .toasts { max-height: min(50dvh - 2rem, 24rem) !important; overflow-y: auto !important }
  .tally-high .toasts { --toasts-inset: auto 1rem 1rem auto }
}
