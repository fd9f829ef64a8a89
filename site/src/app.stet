import browser
import icons { Icon }
import widgets/dialog
import widgets/shortcuts
import widgets/toasts
import ./game
import ./input
import ./rules/advice
import ./sound
import ./views/dial { Dial }
import ./views/ending { Ending }
import ./views/gauges { Almanac, Footing, Hint }
import ./views/menus { PauseMenu, Title }
import ./views/pads { Pads }
import ./views/tap_button { TapButton }

type Shortcut = pause | mute

const commands: List<shortcuts.Command<Shortcut>> = [
  shortcuts.Command { id: :pause, label: "Pause", keys: "p" },
  shortcuts.Command { id: :pause, label: "Pause", keys: "escape" },
  shortcuts.Command { id: :mute, label: "Sound", keys: "m" },
]

// A pinch can end a hair above 1, which hides less than the margin round the panels.
const whole_scale = 1.005

view Page() {
  var listener = shortcuts.Listener()
  var is_zoomed = false

  // A reload keeps the zoom, so the page may open with one.
  fn watch_zoom() {
    viewport = window.visual_viewport else return
    @is_zoomed = viewport.scale > whole_scale
    viewport.on_resize(_ => @is_zoomed = viewport.scale > whole_scale)
  }

  fn press_key(event: KeyEvent) {
    if game.phase is not :playing | :paused { return }
    match @listener.press(event, commands) {
      some(:pause) => if not event.repeat { game.toggle_pause() }
      some(:mute) => if not event.repeat { sound.toggle() }
      none => if game.phase == :playing { input.press_key(event, game.season.mother) }
    }
  }

  <main
    id="game"
    class="dark"
    class.zoomed={@is_zoomed}
    on.mount={watch_zoom()}
    tabindex="-1"
    on.keydown={press_key(event)}
    on.keyup={input.release(event.code)}
    on.pointermove={
      if game.phase == :playing { input.point_tail(event) } else { input.point_at_menu(event) }
    }
  >
    <canvas
      role="img"
      aria-label="The scrub, from above"
      on.pointerdown={input.grab_tail(event)}
      on.pointermove={input.drag_tail(event)}
      on.pointerup={input.drop_tail(event)}
      on.pointercancel={input.drop_tail(event)}
      on.mount={await game.run_on(element)}
    ></canvas>
    match game.phase {
      :title => <Title/>
      :playing | :paused => <Instruments/>
      :ended => <Ending/>
    }
    // A key that's pressed in a dialog doesn't reach <main>.
    if game.phase == :paused { <PauseMenu on.key={press_key(value)}/> }
    <dialog.ConfirmDialog/>
    if game.phase != :ended { <toasts.ToastList/> }
  </main>
}

view Instruments() {
  live mother = game.season.mother

  <div class="instruments">
    <div class="top-left">
      <Almanac now={game.season.now} belly={game.season.belly}/>
      <div class="row">
        <TapButton class="icon" aria-label="Pause" on.press={game.pause()}>
          <Icon name={icons.pause}/>
        </TapButton>
        <TapButton
          class="icon"
          aria-label="Sound"
          aria-pressed={not sound.is_muted.value}
          on.press={
            sound.toggle()
            game.take_focus()
          }
        >
          <Icon name={if sound.is_muted.value { icons.volume_x } else { icons.volume_2 }}/>
        </TapButton>
      </div>
    </div>
    <div class="top-right">
      <Dial
        clutch={game.season.clutch}
        now={game.season.now}
        pose={@mother.landing_pose()}
        is_sitting={@mother.is_sitting()}
      />
    </div>
    <div class="stage"></div>
    <div class="bottom">
      <Hint advice={advice.advise(game.season)}/>
      <Footing balance={@mother.balance} speed={@mother.speed}/>
      <Pads/>
    </div>
  </div>
}
