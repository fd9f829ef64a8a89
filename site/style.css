@import "stet/look";

@palette { color: #f0a545; gray: warm }

:root {
  color-scheme: dark;
  --font-heading: "Iowan Old Style", "Palatino Linotype", Palatino, Georgia, "Liberation Serif", serif;
  --radius: 0.8rem;
  --ink: #fff6e3;
  --faint: #dcc6ae;
  --warm: #ffc861;
  --good: #7fdca4;
  --alarm: #ff9384;
  --frost: #6fe3ff;
  --earth: #2b1814;
  --panel: rgb(43 24 20 / 0.86);  /* That is the earth, with the canvas showing through. */
}

body { margin: 0; overflow: hidden }

main { position: fixed; inset: 0; color: var(--ink); font-variant-numeric: tabular-nums; outline: none }

canvas { display: block; width: 100%; height: 100% }

/* In play, fingers are hers, and never zoom in. But they have to be able to undo a menu's zoom. */
canvas, .instruments { touch-action: none }
.zoomed :is(canvas, .instruments) { touch-action: pinch-zoom }

h1, h2 { font-family: var(--font-heading) }

.panel { box-sizing: border-box; padding: 0.75rem 1rem; border-radius: var(--radius); background: var(--panel) }

/* The panels lie over the canvas, and let the pointer through to it. The stage is the room that they
   leave, and game.stet fits the nest into it. */
.instruments {
  position: absolute;
  inset: 1rem;
  display: grid;
  grid: "left . right" minmax(0, auto) "stage stage stage" 1fr "bottom bottom bottom" auto / auto minmax(0, 1fr) auto;
  gap: 0.5rem;
  pointer-events: none;
  user-select: none;
}

.instruments button { pointer-events: auto; border: 0; background: var(--panel); color: var(--ink) }
.top-left { grid-area: left; align-self: start; display: grid; justify-items: start; gap: 0.5rem }
.top-right { grid-area: right; align-self: start }
.stage { grid-area: stage }

/* The first row has room for the longest hint, so that the nest stays still as the hints change. */
.bottom {
  grid-area: bottom;
  display: grid;
  grid: minmax(var(--hint-room, 0), auto) / minmax(0, 1fr);
  place-items: end center;
  gap: inherit;
}

/* The pointer is busy with her tail, so it mustn't hold a toast open by passing over it. */
.toasts, .toast { pointer-events: none }
.toasts { --toasts-inset: 1rem 0 auto; margin-inline: auto; width: fit-content; max-width: 22rem }
.toast { padding: 0.5rem 1rem; border: 0; background: var(--earth); color: var(--ink) }
.toast[data-kind=success] { background: #17603a }
.toast :is(button, kbd) { display: none }

/* THE KINDS OF SCREEN

   Each kind has its query here, once, with all that it changes in any view. A screen may be of
   several kinds. A view's own sheet has a query only for a size that matters to that view alone.

   The views' sheets come after this one, so a rule here names a parent too, to outweigh theirs. */

/* SIDEWAYS: the nest goes between the top panels, rather than under them. */
@media (orientation: landscape) {
  .instruments { grid-template-rows: minmax(0, 1fr) auto; grid-template-areas: "left stage right" "bottom bottom bottom" }
}

/* SMALL: a phone either way up, or a window that's short of room both ways. Panels of the full size
   would crowd the nest and its tags, so they're compact. */
@media (max-width: 700px), (max-height: 520px), (max-width: 999px) and (max-height: 899px) {
  .instruments { inset: 0.5rem; gap: 0.25rem; --corner-width: min(11rem, 50vw - 0.75rem, 26.5vmax) }
  .panel { padding: 0.5rem 0.6rem }

  .instruments .almanac { width: var(--corner-width); gap: 0.4rem }
  .almanac h2 { font-size: 1rem }
  .almanac dt { font-size: 0.65rem }
  .almanac dd { font-size: 0.95rem }

  .instruments .dial { width: var(--corner-width) }
  .dial text { font-size: 15px; letter-spacing: -1px }
  main .tally { margin-top: 0.2rem; font-size: 0.65rem; text-align: center }
  main .tally b { display: block; font-size: 0.95rem; line-height: 1.1 }

  .instruments .hint { font-size: 0.8rem; line-height: 1rem; padding-block: 0.3rem }
  .instruments .footing { width: 18rem; gap: 0.75rem }
  .instruments .footing p { font-size: 0.7rem }
}

/* PHONE: a small screen with no room for the news between its top panels. It goes under the left. */
@media (max-width: 700px), (max-height: 520px) {
  .toasts { --toasts-inset: 11rem auto auto 0.5rem; max-width: 11rem; font-size: 0.8rem }
}

/* NARROW: a phone that's upright. The longest hint takes two lines. */
@media (max-width: 559px) { .instruments { --hint-room: 2.625rem } }

/* LOW: a phone that's sideways. The hint goes between the top panels, so that the nest has the
   height. The pads go in the corners, and leave room for the gauges between them. */
@media (max-height: 520px) and (min-width: 560px) {
  .instruments {
    grid-template-rows: minmax(var(--hint-room), auto) minmax(0, 1fr) auto;
    grid-template-areas: "left hint right" "left stage right" "bottom bottom bottom";
    --hint-room: 2.625rem;
  }

  @media (width < 700px) { .instruments { --hint-room: 3.625rem } }

  .bottom { display: contents }
  .instruments .hint { grid-area: hint; place-self: start center }
  .instruments .footing { grid-area: bottom; justify-self: center; width: 15.5rem; padding-block: 0.2rem 0.4rem }
  .instruments .pads { position: absolute; bottom: 0 }
  .pads button { width: min(4.2rem, (100vw - 18.5rem) / 6) }
}

/* VERY LOW, for fingers: in such a window, or with large text, the almanac would push Pause under a
   pad. So Pause goes above it. */
@media (any-pointer: coarse) and (max-height: 19rem) { .top-left .row { order: -1 } }

/* WIDE: a wide tablet has room for its pads beside the gauges, which keeps those off the nest. */
@media (min-height: 521px) and (min-width: 860px) {
  .instruments :is(.footing, .pads) { grid-area: 2 / 1 }
}

/* TOUCH: fingers are the main pointer, so there are pads in place of the keys. */
@media (any-pointer: coarse) and (hover: none) {
  .instruments .pads { display: flex }
  main .for-keys { display: none }
  main .for-touch { display: block }

  /* Thumbs may still be tapping where the pads were. So on a screen that's tall enough to reach the
     record's end, its buttons go under the heading. On any other, they have to be scrolled to. */
  @media (width > 48rem) and (min-height: 40rem), (min-height: 68rem) {
    .ending > :is(header, footer) { order: -1 }
  }
}

/* MOUSE: any other screen. */
@media not all and (any-pointer: coarse) and (hover: none) {
  /* Where the record's twelve lines fit the window, the plans don't push its buttons out of it. */
  @media (min-width: 769px) and (min-height: 700px) {
    .ending > footer { position: sticky; bottom: -1.25rem; margin-block: -0.6rem; padding-block: 0.6rem; background: var(--earth) }
  }
}
