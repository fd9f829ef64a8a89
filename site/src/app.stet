import browser
import ./game

view Page() {
  <main>
    <canvas
      role="img"
      aria-label="The scrub, from above"
      on.mount={await game.run_on(element)}
    ></canvas>
  </main>
}
