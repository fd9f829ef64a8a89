import browser
import ./game
import ./input

view Page() {
  <main
    on.keydown={input.press_key(event)}
    on.keyup={input.release(event.code)}
    on.pointermove={input.point_tail(event)}
  >
    <canvas
      role="img"
      aria-label="The scrub, from above"
      on.mount={await game.run_on(element)}
    ></canvas>
  </main>
}
