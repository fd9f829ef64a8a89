// Buttons for thumbs, which stand in for the keys on a touch screen.
import ../game
import ../input { Move }

pub view Pads() {
  <div class="pads">
    <div>
      <Pad move={:left} label="Steer left" face="←"/>
      <Pad move={:right} label="Steer right" face="→"/>
    </div>
    <div>
      <Pad move={:leap} label="Leap" face="Leap"/>
      <Pad move={:brake} label="Brake" face="↓"/>
      <Pad move={:run} label="Run" face="↑"/>
    </div>
  </div>
}

view Pad(move: Move, label: Str, face: Str) {
  <button
    aria-label={label}
    tabindex="-1"
    on.pointerdown={input.hold(label, move, game.season.mother)}
    on.pointerup={input.release(label)}
    on.pointercancel={input.release(label)}
    on.pointerleave={input.release(label)}
    on.contextmenu={event.prevent_default()}
  >
    {face}
  </button>
}
