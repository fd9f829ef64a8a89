// Steering in a leap, as it's played on the page.
import test_tabs { BrowserTab, wait }
import ./rules/egg { warmed }
import ./rules/ring
import ./rules/runner { Controls }
import ./rules/season { Season, climate }
import ./testing/canvas { is_cover_green }
import ./testing/playing { hold_key, move_pointer, stand_up }
import ./testing/readings { heading, season_in, text_of }
import ./testing/tabs { start_on_phone, start_season }

with test_tabs

const ember = 4
const frame = 16ms

// The season in the very tick that she lands. A frame that follows a pause is just one tick.
fn landing_in(tab: BrowserTab) -> Season {
  var game = season_in(tab)
  expect game.mother.is_airborne()
  while game.mother.is_airborne() {
    wait(frame)
    game = season_in(tab)
  }

  game
}

// She's sprinting due north in the open.
fn sprinting() -> BrowserTab {
  tab = start_season(frame_rate: 4)
  tab.resize(320, 320)
  tab.key_down("up")
  wait(2250ms)
  tab.set_frame_rate(60)
  wait(50ms)
  tab
}

// She took off from that sprint a tenth of a second ago.
fn leaping() -> BrowserTab {
  tab = sprinting()
  tab.press("space")
  wait(100ms)
  tab
}

test "in a leap, each steering key turns her its own way within a quarter of a second" {
  set_time_limit(120s)
  (key, degrees) = each(("right", 34), ("left", -34), ("d", 34), ("a", -34))
  tab = leaping()
  tab.key_down(key)
  wait(250ms)
  expect heading(tab) == degrees and season_in(tab).mother.is_airborne()
}

test "she lands just when and where she would have, and doesn't swing back until it's let go" {
  set_time_limit(120s)
  tab = leaping()
  var straight = season_in(tab)
  tab.key_down("right")
  wait(450ms)
  steered = landing_in(tab)
  while straight.mother.is_airborne() { _ = straight.tick(Controls { run: true }) }
  expect (steered.now, steered.ticks_into_minute) == (straight.now, straight.ticks_into_minute)
  expect steered.mother.place == straight.mother.place and heading(tab) == 36

  for _ in 0..32 {
    before = heading(tab)
    wait(frame)
    expect heading(tab) >= before
  }

  expect heading(tab) > 80 and text_of(tab, ".debt") == "Borrowed 36° right"
  tab.key_up("right")
  wait(400ms)
  expect text_of(tab, ".debt") == "Tail straight"
}

test "with both keys pressed in a leap, she lands facing due north" {
  set_time_limit(120s)
  tab = leaping()
  tab.key_down("left")
  tab.key_down("right")
  wait(500ms)
  mother = season_in(tab).mother
  expect not mother.is_airborne() and mother.balance.heading == 0
}

test "in a leap the keys turn her only by her tail, which E swings too" {
  set_time_limit(120s)
  tab = start_season()
  hold_key(tab, "up", 1800ms)
  tab.press("space")
  wait(50ms)
  hold_key(tab, "e", 300ms)
  expect heading(tab) == 35
  hold_key(tab, "left", 150ms)
  expect heading(tab) == 8 and text_of(tab, ".debt") == "Borrowed 8° right"
}

test "she leaps on the spot, turns, and lands sitting on Ember, by the keys or by the buttons" {
  set_time_limit(120s)
  by_touch = each(false, true)
  tab = if by_touch { start_on_phone() } else { start_season() }
  if by_touch { tab.resize(390, 664, pixel_ratio: 2.0) }
  if by_touch { tab.tap("Run") } else { tab.press("up") }
  wait(500ms)
  expect season_in(tab).mother.landing_pose().covers()[ember] == 6
    and not is_cover_green(tab, ember)

  if by_touch { tab.tap("Leap") } else { tab.press("space") }
  wait(100ms)
  if by_touch {
    tab.finger_down("Steer right", 20.0, 20.0)
    tab.finger_down("Brake", 20.0, 20.0, finger: 2)
  } else {
    tab.key_down("right")
    tab.key_down("down")
  }

  wait(250ms)
  expect heading(tab) == 34 and is_cover_green(tab, ember) and season_in(tab).mother.is_airborne()
  wait(500ms)
  seated = season_in(tab)
  shown = seated.mother.landing_pose().covers()
  expect seated.mother.is_sitting() and heading(tab) == 36
  expect shown[ember] == 100 and is_cover_green(tab, ember)

  wait(1s)
  later = season_in(tab)
  expect later.now == seated.now + 60
  for slot in 0..ring.laid {
    var warmth = seated.clutch.eggs[slot].warmth
    for minute in seated.now + 1..=later.now {
      warmth = warmed(warmth, shown[slot], climate(minute, seated.belly))
    }

    expect later.clutch.eggs[slot].warmth == warmth
  }
}

test "a key that's down from before the leap only leaves her its spin, however often it repeats" {
  set_time_limit(120s)
  tab = sprinting()
  tab.key_down("right")
  wait(500ms)
  tab.press("space")
  wait(frame)
  at_takeoff = season_in(tab).mother
  expect at_takeoff.stance == :leaping(34)
  for _ in 0..5 {
    tab.key_repeat("right")
    wait(100ms)
  }

  landed = landing_in(tab).mother
  expect landed.balance.curl == 0
  expect landed.heading().is_near(at_takeoff.heading() + 53.72, 0.001)
}

test "a key's repeats don't take the tail even if the page has forgotten that it was down" {
  set_time_limit(120s)
  tab = sprinting()
  tab.key_down("right")
  tab.press("space")
  wait(100ms)
  tab.hide()
  tab.show()
  tab.press("p")
  tab.key_repeat("right")
  wait(250ms)
  expect text_of(tab, ".debt") == "Tail straight"
}

// She leaps on the spot, and lands with this key held.
fn hop_with(tab: BrowserTab, key: Str) {
  tab.press("space")
  wait(100ms)
  tab.key_down(key)
  wait(1s)
}

test "nothing else has the tail while the key does, and then it goes back to the trim" {
  set_time_limit(120s)
  tab = start_season()
  stand_up(tab)
  tab.press("z")
  hop_with(tab, "right")
  tab.press("z")
  wait(500ms)
  expect heading(tab) == 36
  tab.key_up("right")
  wait(1s)
  expect heading(tab) == -3

  hop_with(tab, "right")
  hold_key(tab, "q", 500ms)
  expect heading(tab) == 36
  move_pointer(tab, -155.0)
  expect heading(tab) == 36
  tab.key_up("right")
  wait(1s)
  expect heading(tab) == -18
}

test "leaving the window lets go of a key that has the tail" {
  set_time_limit(120s)
  tab = start_season()
  stand_up(tab)
  hop_with(tab, "left")
  expect heading(tab) == -36
  tab.hide()
  tab.show()
  tab.press("p")
  wait(1s)
  expect heading(tab) == 0
}
