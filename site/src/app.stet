import browser
import ./game
import ./input
import ./rules/advice
import ./views/dial { Dial }
import ./views/gauges { Almanac, Footing, Hint }

view Page() {
  <main
    class="dark"
    on.keydown={input.press_key(event)}
    on.keyup={input.release(event.code)}
    on.pointermove={input.point_tail(event)}
  >
    <canvas
      role="img"
      aria-label="The scrub, from above"
      on.mount={await game.run_on(element)}
    ></canvas>
    <Instruments/>
  </main>
}

view Instruments() {
  live mother = game.season.mother

  <div class="instruments">
    <div class="top-left">
      <Almanac now={game.season.now} belly={game.season.belly}/>
    </div>
    <div class="top-right">
      <Dial
        clutch={game.season.clutch}
        pose={@mother.landing_pose()}
        is_sitting={@mother.is_sitting()}
      />
    </div>
    <div class="bottom">
      <Hint advice={advice.advise(game.season)}/>
      <Footing balance={@mother.balance} speed={@mother.speed}/>
    </div>
  </div>
}
