import test_tabs { BrowserTab, css, role, wait }
import ../testing/readings { Switches, is_muted, is_paused, switches, text_of }
import ../testing/tabs { start_on_phone }

with test_tabs

const phone = (390, 664)

fn tap_with_second_finger(tab: BrowserTab, button: Str) {
  tab.finger_down(button, 20.0, 20.0, finger: 2)
  wait(50ms)
  tab.finger_up(finger: 2)
}

test "a second finger pauses and resumes, and Run stays held until its thumb lifts" {
  set_time_limit(120s)
  tab = start_on_phone(size: phone)
  tab.finger_down("Run", 20.0, 20.0)
  wait(2s)
  for (lifts, speed) in [(false, "width: 100%;"), (true, "width: 0%;")] {
    tap_with_second_finger(tab, "Pause")
    time = text_of(tab, ".almanac h2")
    if lifts { tab.finger_up() }
    wait(1s)
    expect is_paused(tab) and text_of(tab, ".almanac h2") == time
    tap_with_second_finger(tab, "Resume")
    wait(2400ms)  // That's long enough to cross a thicket, or to coast to a stop.
    expect not is_paused(tab) and tab.attribute(css(".speed span"), "style") == speed
  }
}

test "each tap on Sound changes it once, with a finger on the sand or without" {
  set_time_limit(120s)
  tab = start_on_phone(size: phone)
  if each(true, false) { tab.finger_down(css("canvas"), 200.0, 400.0) }
  for is_off in [true, false, true] {
    tap_with_second_finger(tab, "Sound")
    wait(100ms)
    expect is_muted(tab) == is_off
  }
}

// In play, these are on the sand, on Steer left and on the dial. In a pause, the second is outside
// the menu, and the others are on it.
const other_spots = [(200.0, 400.0), (12.0, 630.0), (300.0, 150.0)]

// Another finger lands and lifts before the tap (0), during it (1) or after it (2).
const overlaps = [(0, 0), (0, 1), (0, 2), (1, 1), (1, 2)]

test "a tap flips just its own switch, once, wherever another finger is and whenever it lifts" {
  set_time_limit(10m)
  button = each("Pause", "Sound", "Resume")
  tab = start_on_phone(size: phone)
  tab.set_frame_rate(4)
  if button == "Resume" { tab.press("p") }
  ground = css(if button == "Resume" { "dialog" } else { "main" })
  box = tab.bounding_box(ground)
  for (x, y) in other_spots.map(spot => (spot.0 - box.x, spot.1 - box.y)) {
    for (lands, lifts) in overlaps {
      for is_dragged in [false, true] {
        if is_paused(tab) != (button == "Resume") { tab.press("p") }
        wait(750ms)
        before = switches(tab)
        for step in 0..3 {
          if step == lands { tab.finger_down(ground, x, y) }
          if step == 0 and lands == 0 and is_dragged { tab.finger_move(ground, x, y + 30.0) }
          if step == lifts {
            if lifts == 0 { tab.cancel_touch() } else { tab.finger_up() }
          }

          if step == 0 { tab.finger_down(button, 20.0, 20.0, finger: 2) }
          if step == 1 { tab.finger_up(finger: 2) }
        }

        wait(250ms)
        right = if button == "Sound" {
          Switches { ..before, is_muted: not before.is_muted }
        } else {
          Switches { ..before, is_paused: not before.is_paused }
        }

        expect (x, lands, lifts, is_dragged, switches(tab)) == (x, lands, lifts, is_dragged, right)
        expect tab.count(role(:dialog)) == (if right.is_paused { 1 } else { 0 })
      }
    }
  }
}

test "a second finger that slides off a button, or is interrupted on it, presses nothing" {
  set_time_limit(120s)
  button = each("Pause", "Sound", "Resume")
  tab = start_on_phone(size: phone)
  tab.finger_down("Steer left", 20.0, 20.0)
  if button == "Resume" { tab.press("p") }
  before = switches(tab)
  tab.finger_down(button, 20.0, 20.0, finger: 2)
  tab.finger_move(button, 20.0, 120.0, finger: 2)
  tab.finger_up(finger: 2)
  tab.finger_down(button, 20.0, 20.0, finger: 2)
  tab.cancel_touch()
  wait(250ms)
  expect switches(tab) == before
}
