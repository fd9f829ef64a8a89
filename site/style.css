@import "stet/look";

@palette { color: #f0a545; gray: warm }

:root {
  color-scheme: dark;
  --font-heading: "Iowan Old Style", "Palatino Linotype", Palatino, Georgia, "Liberation Serif", serif;
  --radius: 0.8rem;
  --ink: #fff6e3;
  --faint: #dcc6ae;
  --warm: #ffc861;
  --good: #7fdca4;
  --alarm: #ff9384;
  --panel: rgb(43 24 20 / 0.86);
}

body { margin: 0; overflow: hidden }

main { position: fixed; inset: 0; color: var(--ink); font-variant-numeric: tabular-nums; outline: none }

canvas { display: block; width: 100%; height: 100%; touch-action: none }

h1, h2 { font-family: var(--font-heading) }

.panel { box-sizing: border-box; padding: 0.75rem 1rem; border-radius: var(--radius); background: var(--panel) }

/* The panels lie over the canvas, and let the pointer through to it. */
.instruments { position: absolute; inset: 1rem; pointer-events: none; user-select: none }
.instruments button { pointer-events: auto; border: 0; background: var(--panel); color: var(--ink) }
.instruments > * { position: absolute }
.top-left { top: 0; left: 0; display: grid; justify-items: start; gap: 0.5rem }
.top-right { top: 0; right: 0 }
.bottom { inset: auto 0 0; display: grid; justify-items: center; gap: 0.5rem }

/* The pointer is busy with her tail, so it mustn't hold a toast open by passing over it. */
.toasts, .toast { pointer-events: none }
.toasts { --toasts-inset: 1rem 0 auto; margin-inline: auto; width: fit-content; max-width: 22rem }
.toast { padding: 0.5rem 1rem; border: 0; background: #2b1814; color: var(--ink) }
.toast[data-kind=success] { background: #17603a }
.toast :is(button, kbd) { display: none }

@media (max-width: 700px), (max-height: 520px) {
  .instruments { inset: 0.5rem }
  .panel { padding: 0.5rem 0.6rem }
}

@media (max-width: 700px), (max-height: 520px) {
  .toasts { --toasts-inset: 11rem auto auto 0.5rem; max-width: 11rem; font-size: 0.8rem }
}
