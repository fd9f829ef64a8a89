// The title screen and the pause menu, which share their instructions.
import icons { Icon }
import storage
import widgets/dialog
import ../game
import ../keeping
import ../rules/calendar
import ./tap_button { TapButton }

pub view Title() {
  <div class="title">
    <header>
      <h1>"Home to the Eggs"</h1>
      <p>"One oviraptor, twelve eggs, and six nights until the rains."</p>
    </header>
    <div class="panel rules"><Rules/></div>
    <div class="panel keys"><Keys/></div>
    <Start/>
  </div>
}

view Start() {
  var found = keeping.find()
  live other_tabs = storage.watch(keeping.key, on.outside_change: @found = keeping.find())

  // A tab that was frozen may have missed what another has played since.
  fn go_back() {
    @found = keeping.find()
    if @found is :readable(kept) { game.go_back_to(kept) }
  }

  <div class="start">
    match @found {
      :readable(kept) => {
        label = if kept.season.is_over() { "See the last record" } else { "Carry on" }
        <button
          class="primary"
          autofocus
          aria-label={label}
          aria-describedby="kept"
          on.click={go_back()}
        >
          <span>{label}</span>
          <small id="kept">"Scrub no. {kept.scrub_number}, {calendar.date(kept.season.now)}"</small>
        </button>
      }
      :unreadable => <p class="panel" role="status">"Your last season couldn’t be read."</p>
      :nothing => {}
    }
    <button
      class.primary={@found is not :readable(_)}
      autofocus={@found is not :readable(_)}
      on.click={game.play()}
    >
      "Begin the season"
    </button>
  </div>
}

pub view PauseMenu(on.key: KeyEvent) {
  <dialog.Dialog
    class="pause"
    aria-label="Paused"
    on.close={game.play()}
    on.keydown={on.key(event)}
  >
    <header>
      <h1>"Paused"</h1>
      <button on.click={game.start_over()}>"Start over"</button>
      <TapButton class="primary" autofocus on.press={game.play()}>"Resume"</TapButton>
    </header>
    <div class="both">
      <div><Rules/></div>
      <div><Keys/></div>
    </div>
  </dialog.Dialog>
}

view Rules() {
  <h2>"Her season"</h2>
  <ol>
    <li><b>"Forage by day."</b>" A hungry mother is too cold to brood."</li>
    <li><b>"Come home gently."</b>" Sprinting into the ring cracks eggs, so brake or leap it."</li>
    <li>
      <b>"Choose her heading."</b>
      " Her feathers can’t cover every egg. Covered ones grow, and bare ones chill at night, so take turns."
    </li>
  </ol>
  <p>
    "The dial shows each egg’s warmth, in a green ring that closes as its chick grows. A snowflake "
    <Icon name={icons.snowflake}/>
    " marks one that needs cover: left bare, it would freeze by the next noon."
  </p>
  <p>
    "Each egg’s tag tells what becomes of it if she sits like this until the next noon. It "
    <b>"hatches"</b>
    ", or "
    <b>"freezes"</b>
    ", or is "
    <b>"too late"</b>
    " to beat the rains. Or it waits on, "
    <b>"frail"</b>" from the cold or "<b>"safe"</b>"."
  </p>
}

view Keys() {
  <h2>"Her moves"</h2>
  <dl>
    <dt><kbd>"↑"</kbd></dt><dd>"Get up, and run"</dd>
    <dt><kbd>"←"</kbd><kbd>"→"</kbd></dt><dd>"Steer, in a leap too"</dd>
    <dt><kbd>"↓"</kbd></dt><dd>"Brake, and sit in the center"</dd>
    <dt><kbd>"Space"</kbd></dt><dd>"Leap"</dd>
    <dt><kbd>"Pointer"</kbd></dt>
    <dd>
      "Move it left or right to swing her tail. She turns at once, even in midair, and turns back as it straightens."
    </dd>
  </dl>
  <p>"Steering in a leap borrows the turn from her tail, until you let go."</p>
  <p class="for-keys">
    "W A S D work too. Q and E swing the tail, and Z and C trim it by 3°. P pauses and M mutes."
  </p>
  <p class="for-touch">
    "Use the buttons for the keys, and drag across the sand to swing her tail."
  </p>
}
