.title {
  position: absolute;
  inset: 0;
  display: grid;
  grid: "head head head" auto "rules . keys" 1fr "start start start" auto / minmax(15rem, 19rem) minmax(12rem, 1fr) minmax(15rem, 19rem);
  place-items: center;
  gap: 1rem;
  padding: 4vh max(1.5rem, 50vw - 40rem) 8vh;
  overflow: auto;
  background: linear-gradient(#f1c488, rgb(241 196 136 / 0.85) 14vh, transparent 28vh) local;
}

.title header { grid-area: head; color: #38190f; text-align: center }
.title h1 { margin: 0; font-size: clamp(2.3rem, min(7vw, 9.5vh), 5.5rem); line-height: 1.05 }
.title header p { margin: 0.4rem 0 0; font: italic clamp(1rem, 2.7vh, 1.45rem) var(--font-heading) }
.title .panel { padding: 1.1rem 1.25rem }
.rules { grid-area: rules }
.keys { grid-area: keys }

.start { grid-area: start; display: flex; flex-wrap: wrap; align-items: center; justify-content: center; gap: 0.6rem }
.title .start p { width: auto; margin: 0; padding: 0.5rem 1rem }

.title button {
  height: auto;
  padding: 0.8rem 2rem;
  border: 0;
  background: #2c2d63;
  color: var(--ink);
  font-size: 1.2rem;
  white-space: nowrap;
  outline-color: var(--ink);
}

.title button:has(small) { display: grid; gap: 0; padding: 0.35rem 1.5rem }
.title button small { font-size: 0.8rem; color: inherit }
.title button:not(.primary) { padding-block: 0.5rem; background: var(--panel); font-size: 1rem }
.title button:hover { background: #3f4290 }

h2 { margin: 0 0 0.6rem; font-size: 1.3rem; color: var(--warm) }
ol { display: grid; gap: 0.7rem; margin: 0; padding-left: 1.2rem; color: var(--faint) }
li { margin: 0 }
b { color: var(--ink) }
dl { display: grid; grid-template-columns: auto 1fr; gap: 0.45rem 0.8rem; margin: 0 }
dt { display: flex; gap: 0.2rem; align-items: start; justify-content: end }
dd { margin: 0 }
dl ~ p, ol ~ p { margin: 0.7rem 0 0; font-size: 0.8rem; color: var(--faint) }
p :global(svg) { color: var(--frost) }
kbd { padding: 0.1rem 0.45rem; border: 0; border-radius: 0.3rem; background: var(--ink); color: var(--earth); font: 600 0.8rem/1.4 var(--font-sans) }

/* On a touch screen, style.css shows this line in place of the one for the keys. */
.for-touch { display: none }

.pause { width: min(44rem, 100vw - 2rem); max-width: none; background: var(--earth); color: var(--ink) }
.pause header { display: flex; flex-wrap: wrap; align-items: center; gap: 0.5rem }
.pause h1 { margin: 0 auto 0 0 }
.both { display: grid; grid-template-columns: repeat(auto-fit, minmax(15rem, 1fr)); gap: 1.5rem 2rem; margin-top: 1rem }

/* In a low window the instructions reach down beside the buttons, so as not to push them off it. */
@media (min-width: 960px) and (max-height: 700px) {
  .title { grid-template-areas: "head head head" "rules . keys" "rules start keys"; padding-bottom: 4vh }
}

/* On a narrow screen she shows between the title and the button, and the instructions follow. */
@media (max-width: 860px) {
  .title { grid: "head" auto "." 52vh "start" auto "rules" auto "keys" auto / 1fr; padding: 6vh 1rem 1rem }
  .title .panel { width: min(100%, 30rem) }
}
