// The ways to play the page.
import test_tabs { BrowserTab, css, wait }
import ../rules/balance { full_curl }
import ../rules/runner { Controls }
import ../rules/season { Season }
import ./autopilot { Autopilot }

pub fn hold_key(tab: BrowserTab, key: Str, time: Duration) {
  tab.key_down(key)
  wait(time)
  tab.key_up(key)
}

// Starts the clock, and leaves her standing in the center.
pub fn stand_up(tab: BrowserTab) {
  tab.press("up")
  wait(500ms)
}

// Moves the pointer this far to the right of the middle, and lets her tail follow.
pub fn move_pointer(tab: BrowserTab, pixels: F64) {
  tab.point_at(css("canvas"), 500.0 + pixels, 400.0)
  wait(1s)
}

// Off the mound, her feet turn her on the spot by 200° in a second.
pub const half_turn = 900ms

// She sprints due north from the nest, stops in the open, and turns to the right for this long.
fn run_out_and_turn(tab: BrowserTab, turning: Duration) {
  hold_key(tab, "up", 2s)       // Most of this goes on tiptoeing off the mound.
  hold_key(tab, "down", 600ms)  // That's just long enough to stop a sprint.
  hold_key(tab, "right", turning)
}

// She runs out and straight back, until she's too fast for the eggs and still short of them.
pub fn rush_the_ring(tab: BrowserTab) {
  run_out_and_turn(tab, half_turn)
  hold_key(tab, "up", 500ms)
}

// She turns ten degrees short of that, and runs all the way in. It brings her in at 31°, just on
// Basil's side of the first pair.
pub fn crack_basil(tab: BrowserTab) {
  run_out_and_turn(tab, half_turn - 50ms)
  hold_key(tab, "up", 1400ms)
}

// Plays the page with the autopilot's choice of keys until `is_done`, and plays `game` beside it
// with the same ones. The two keep in step if the tab has ten frames a second.
pub fn play_beside(tab: BrowserTab, edit game: Season, is_done: fn(Season) -> Bool) {
  var pilot = Autopilot(:thoughtful), held = Controls {}, was_pressed_in_leap = false
  while not is_done(game) {
    controls = pilot.controls(game)
    change_keys(tab, held, controls)
    if controls.turn != held.turn { was_pressed_in_leap = game.mother.is_airborne() }
    held = controls
    wait(100ms)

    // A steering key that's pressed in a leap holds her tail right out until it's let go.
    curl = if was_pressed_in_leap { controls.turn * full_curl } else { 0 }
    for tick in 0..6 {
      _ = game.tick(Controls { ..controls, leap: controls.leap and tick == 0, curl })
    }
  }

  change_keys(tab, held, Controls {})
}

fn change_keys(tab: BrowserTab, before: Controls, after: Controls) {
  for (key, was_down, is_down) in [
    ("up", before.run, after.run),
    ("down", before.brake, after.brake),
    ("left", before.turn < 0, after.turn < 0),
    ("right", before.turn > 0, after.turn > 0),
  ] {
    if is_down and not was_down { tab.key_down(key) }
    if was_down and not is_down { tab.key_up(key) }
  }

  if after.leap { tab.press("space") }
}
