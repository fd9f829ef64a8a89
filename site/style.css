@import "stet/look";

@palette { color: #f0a545; gray: warm }

:root {
  color-scheme: dark;
  --font-heading: "Iowan Old Style", "Palatino Linotype", Palatino, Georgia, "Liberation Serif", serif;
  --radius: 0.8rem;
  --ink: #fff6e3;
  --faint: #dcc6ae;
  --warm: #ffc861;
  --good: #7fdca4;
  --alarm: #ff9384;
  --panel: rgb(43 24 20 / 0.86);
}

body { margin: 0; overflow: hidden }

main { position: fixed; inset: 0; color: var(--ink); font-variant-numeric: tabular-nums; outline: none }

canvas { display: block; width: 100%; height: 100% }

/* In play, fingers are hers, and never zoom in. But they have to be able to undo a menu's zoom. */
canvas, .instruments { touch-action: none }
.zoomed :is(canvas, .instruments) { touch-action: pinch-zoom }

h1, h2 { font-family: var(--font-heading) }

.panel { box-sizing: border-box; padding: 0.75rem 1rem; border-radius: var(--radius); background: var(--panel) }

/* The panels lie over the canvas, and let the pointer through to it. The stage is the room that they
   leave, and game.stet fits the nest into it. */
.instruments {
  position: absolute;
  inset: 1rem;
  display: grid;
  grid: "left . right" minmax(0, auto) "stage stage stage" 1fr "bottom bottom bottom" auto / auto minmax(0, 1fr) auto;
  gap: 0.5rem;
  pointer-events: none;
  user-select: none;
}

.instruments button { pointer-events: auto; border: 0; background: var(--panel); color: var(--ink) }
.top-left { grid-area: left; align-self: start; display: grid; justify-items: start; gap: 0.5rem }
.top-right { grid-area: right; align-self: start }
.stage { grid-area: stage }

/* The first row has room for the longest hint, so that the nest stays still as the hints change. */
.bottom {
  grid-area: bottom;
  display: grid;
  grid: minmax(var(--hint-room, 0), auto) / minmax(0, 1fr);
  place-items: end center;
  gap: inherit;
}

@media (orientation: landscape) {
  .instruments { grid-template-rows: minmax(0, 1fr) auto; grid-template-areas: "left stage right" "bottom bottom bottom" }
}

/* The pointer is busy with her tail, so it mustn't hold a toast open by passing over it. */
.toasts, .toast { pointer-events: none }
.toasts { --toasts-inset: 1rem 0 auto; margin-inline: auto; width: fit-content; max-width: 22rem }
.toast { padding: 0.5rem 1rem; border: 0; background: #2b1814; color: var(--ink) }
.toast[data-kind=success] { background: #17603a }
.toast :is(button, kbd) { display: none }

@media (max-width: 700px), (max-height: 520px), (max-width: 999px) and (max-height: 899px) {
  .instruments { inset: 0.5rem; gap: 0.25rem; --corner-width: min(11rem, 50vw - 0.75rem, 26.5vmax) }
  .panel { padding: 0.5rem 0.6rem }
}

@media (max-width: 559px) { .instruments { --hint-room: 2.625rem } }

/* On a low screen the hint goes between the top panels, so that the nest has the height. */
@media (max-height: 520px) and (min-width: 560px) {
  .instruments {
    grid-template-rows: minmax(var(--hint-room), auto) minmax(0, 1fr) auto;
    grid-template-areas: "left hint right" "left stage right" "bottom bottom bottom";
    --hint-room: 2.625rem;
  }

  .bottom { display: contents }
}

@media (max-height: 520px) and (560px <= width < 700px) { .instruments { --hint-room: 3.625rem } }

/* In a very low window, or with large text, the almanac would push Pause under a pad. */
@media (any-pointer: coarse) and (max-height: 19rem) { .top-left .row { order: -1 } }

@media (max-width: 700px), (max-height: 520px) {
  .toasts { --toasts-inset: 11rem auto auto 0.5rem; max-width: 11rem; font-size: 0.8rem }
}
