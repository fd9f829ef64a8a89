import test_tabs { BrowserTab, css, role, wait }
import ./playing { start_on_phone, text_of }

with test_tabs

fn small_phone() -> BrowserTab {
  tab = start_on_phone()
  tab.resize(390, 664)
  tab
}

fn tap_with_second_finger(tab: BrowserTab, button: Str) {
  tab.finger_down(button, 20.0, 20.0, finger: 2)
  wait(50ms)
  tab.finger_up(finger: 2)
}

fn is_paused(tab: BrowserTab) -> Bool { tab.is_visible(role(:dialog, "Paused")) }

fn is_sound_on(tab: BrowserTab) -> Bool {
  tab.attribute(css("[aria-label=Sound]"), "aria-pressed") == "true"
}

test "a second finger pauses and resumes, and Run stays held until its thumb lifts" {
  set_time_limit(120s)
  tab = small_phone()
  tab.finger_down("Run", 20.0, 20.0)
  wait(2s)
  for (lifts, pace) in [(false, "Too fast for eggs"), (true, "Safe among eggs")] {
    tap_with_second_finger(tab, "Pause")
    time = text_of(tab, ".almanac h2")
    if lifts { tab.finger_up() }
    wait(1s)
    expect is_paused(tab) and text_of(tab, ".almanac h2") == time
    tap_with_second_finger(tab, "Resume")
    wait(1400ms)
    expect not is_paused(tab) and text_of(tab, ".pace") == pace
  }
}

test "each tap on Sound changes it once, with a finger on the sand or without" {
  set_time_limit(120s)
  tab = small_phone()
  if each(true, false) { tab.finger_down(css("canvas"), 200.0, 400.0) }
  for is_on in [false, true, false] {
    tap_with_second_finger(tab, "Sound")
    wait(100ms)
    expect is_sound_on(tab) == is_on
  }
}
