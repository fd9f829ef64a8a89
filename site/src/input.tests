import test_tabs { BrowserTab, becomes_true, css, wait }
import ./testing/playing { half_turn, hold_key, move_pointer, stand_up }
import ./testing/readings { heading, text_of }
import ./testing/tabs { start_on_phone, start_season }

with test_tabs

test "the pointer borrows a turn, and bringing it back to the middle repays it" {
  set_time_limit(120s)
  tab = start_season()
  stand_up(tab)
  move_pointer(tab, 155.0)
  expect text_of(tab, ".debt") == "Borrowed 18° right" and heading(tab) == 18
  move_pointer(tab, -450.0)
  expect text_of(tab, ".debt") == "Borrowed 36° left" and heading(tab) == -36
  (fill, bar) = (tab.bounding_box(css(".tail span")), tab.bounding_box(css(".tail")))
  expect fill.x.is_near(bar.x, 0.5) and fill.width.is_near(bar.width / 2.0, 0.5)
  move_pointer(tab, 20.0)
  expect text_of(tab, ".debt") == "Tail straight" and heading(tab) == 0
}

test "a finger swings her tail by how far it's dragged, until it lifts" {
  set_time_limit(120s)
  tab = start_on_phone()
  tab.tap("Run")
  tab.finger_down(css("canvas"), 300.0, 400.0)
  wait(500ms)
  expect text_of(tab, ".debt") == "Tail straight"
  tab.finger_move(css("canvas"), 235.0, 400.0)
  wait(1s)
  expect text_of(tab, ".debt") == "Borrowed 18° left"
  tab.finger_up()
  wait(1s)
  expect text_of(tab, ".debt") == "Tail straight"
}

test "a thumb that misses a pad doesn't take her tail from the finger that has it" {
  set_time_limit(120s)
  tab = start_on_phone()
  tab.tap("Run")
  tab.finger_down(css("canvas"), 300.0, 400.0)
  tab.finger_move(css("canvas"), 235.0, 400.0)
  tab.finger_down(css("canvas"), 160.0, 720.0, finger: 2)
  tab.finger_up(finger: 2)
  wait(1s)
  expect text_of(tab, ".debt") == "Borrowed 18° left"
}

test "a finger that only rests on the sand never changes the tail, whenever it comes and goes" {
  set_time_limit(120s)
  tab = start_on_phone()
  tab.set_frame_rate(4)
  tab.tap("Run")

  // The other finger lands, drags twice and lifts. This is the debt after each of those steps.
  debts = ["Tail straight", "Borrowed 18° left", "Borrowed 36° right", "Tail straight"]
  for lands in 0..4 {
    for lifts in lands..4 {
      for step, debt in debts {
        if step == lands { tab.finger_down(css("canvas"), 50.0, 500.0, finger: 2) }
        match step {
          0 => tab.finger_down(css("canvas"), 200.0, 400.0)
          1 => tab.finger_move(css("canvas"), 135.0, 400.0)
          2 => tab.finger_move(css("canvas"), 330.0, 400.0)
          else => tab.finger_up()
        }

        if step == lifts { tab.finger_up(finger: 2) }
        wait(750ms)
        expect (lands, lifts, text_of(tab, ".debt")) == (lands, lifts, debt)
      }
    }
  }
}

type Control = key(name: Text) | pad(label: Text) | pointer | finger

fn take_hold(tab: BrowserTab, control: Control) {
  match control {
    :key(name) => tab.key_down(name)
    :pad(label) => tab.finger_down(label, 20.0, 20.0)
    :pointer => tab.point_at(css("canvas"), 300.0, 400.0)
    :finger => {
      tab.finger_down(css("canvas"), 300.0, 400.0)
      tab.finger_move(css("canvas"), 235.0, 400.0)
    }
  }
}

fn drop_hold(tab: BrowserTab, control: Control, is_on_menu: Bool) {
  match control {
    :key(name) => tab.key_up(name)
    :pad(_) | :finger => tab.finger_up()
    :pointer if is_on_menu => tab.hover("Resume")  // On a menu, it isn't steering her.
    :pointer => tab.point_at(css("canvas"), 195.0, 400.0)
  }
}

// The time, her heading, her tail and her speed, after a run with one control held.
fn outcome(control: Control, pauses: Bool, drops: Bool) -> List<Text> {
  tab = start_on_phone()
  hold_key(tab, "up", 2s)
  take_hold(tab, control)
  wait(100ms)
  if pauses {
    tab.press("p")
    wait(500ms)
  }

  if drops { drop_hold(tab, control, pauses) }
  if pauses { tab.press("p") }
  wait(200ms)
  readings = [
    text_of(tab, ".almanac h2"),
    "{heading(tab)}°",
    text_of(tab, ".debt"),
    tab.attribute(css(".speed span"), "style") else "",
  ]

  tab.close()
  readings
}

test "a pause makes no difference to her, whether a control is held through it or let go" {
  set_time_limit(10m)
  control = each(Control.key("down"), :key("e"), :pad("Steer left"), :pointer, :finger)
  (kept, dropped) = (outcome(control, false, false), outcome(control, false, true))
  expect kept != dropped
  expect outcome(control, true, false) == kept
  expect outcome(control, true, true) == dropped
}

test "a turn that she has borrowed is still there after a pause" {
  set_time_limit(120s)
  tab = start_season()
  stand_up(tab)
  move_pointer(tab, 155.0)
  tab.press("p")
  tab.press("p")
  wait(1s)
  expect text_of(tab, ".debt") == "Borrowed 18° right"
}

test "a brake that's held through a pause goes on braking" {
  set_time_limit(120s)
  tab = start_season()
  hold_key(tab, "up", 2s)
  tab.key_down("down")
  wait(50ms)
  tab.press("p")
  tab.press("p")
  wait(400ms)
  expect text_of(tab, ".pace") == "Safe among eggs"
}

test "leaving the tab pauses the game, and forgets a key that was held" {
  set_time_limit(120s)
  tab = start_season()
  tab.key_down("up")
  wait(2s)
  expect text_of(tab, ".pace") == "Too fast for eggs"
  tab.hide()
  wait(1m)
  tab.show()
  expect text_of(tab, ".almanac h2") == "Day 1, 06:30"
  tab.click("Resume")
  wait(2s)
  expect text_of(tab, ".pace") == "Safe among eggs"
}

// Presses these keys, and says what she has borrowed once her tail has settled.
fn debt_after(tab: BrowserTab, keys: Str) -> Text {
  for key in keys.words() { tab.press(key) }
  wait(1s)
  text_of(tab, ".debt")
}

test "each press of Z or C trims her by 3°, up to 36°, and Q pays it all back" {
  set_time_limit(120s)
  tab = start_season()
  stand_up(tab)
  expect debt_after(tab, "c c c") == "Borrowed 9° right" and heading(tab) == 9
  wait(1s)
  expect debt_after(tab, "") == "Borrowed 9° right"
  expect debt_after(tab, "z") == "Borrowed 6° right"
  expect debt_after(tab, "c ".repeat(11)) == "Borrowed 36° right"
  expect debt_after(tab, "z ctrl+z") == "Borrowed 33° right"
  expect debt_after(tab, "q") == "Tail straight" and heading(tab) == 0
}

test "a held Z repeats" {
  set_time_limit(120s)
  tab = start_season()
  stand_up(tab)
  tab.key_down("z")
  for _ in 0..4 { tab.key_repeat("z") }
  tab.key_up("z")
  expect debt_after(tab, "") == "Borrowed 15° left"
}

test "a trim starts from where the pointer has the tail, and the pointer takes it back" {
  set_time_limit(120s)
  tab = start_season()
  stand_up(tab)
  move_pointer(tab, 155.0)
  expect debt_after(tab, "c") == "Borrowed 21° right"
  move_pointer(tab, -155.0)
  expect debt_after(tab, "") == "Borrowed 18° left"
}

test "a finger takes over a trim by dragging, and not by resting on the sand" {
  set_time_limit(120s)
  tab = start_on_phone()
  stand_up(tab)
  tab.press("c")
  tab.finger_down(css("canvas"), 300.0, 400.0)
  tab.finger_up()
  expect debt_after(tab, "") == "Borrowed 3° right"
  tab.finger_down(css("canvas"), 300.0, 400.0)
  tab.finger_move(css("canvas"), 235.0, 400.0)
  expect debt_after(tab, "") == "Borrowed 18° left"
  tab.finger_up()
  expect debt_after(tab, "") == "Tail straight"
}

test "a trim lasts through a pause and a sitting, where the keys do nothing, but not a leaving" {
  set_time_limit(120s)
  tab = start_season()
  tab.press("z")
  stand_up(tab)
  expect debt_after(tab, "c c p z") == "Tail straight"  // It was paused before the tail could move.
  tab.click("Resume")
  expect debt_after(tab, "") == "Borrowed 6° right"
  expect debt_after(tab, "down") == "Borrowed 6° right"
  expect debt_after(tab, "c c up") == "Borrowed 6° right"
  tab.hide()
  tab.show()
  expect debt_after(tab, "p") == "Tail straight" and heading(tab) == 0
}

test "a nudge does nothing while E is held" {
  set_time_limit(120s)
  tab = start_season()
  stand_up(tab)
  tab.key_down("e")
  expect debt_after(tab, "z") == "Borrowed 36° right"
  tab.key_up("e")
  expect debt_after(tab, "") == "Tail straight"
}

test "a trim ends as she leaves the mound, and one that's made outside lasts until she next does" {
  set_time_limit(120s)
  tab = start_season()
  stand_up(tab)
  move_pointer(tab, 155.0)
  expect debt_after(tab, "z z z z z") == "Borrowed 3° right"
  hold_key(tab, "up", 1600ms)
  expect debt_after(tab, "down") == "Tail straight"

  // She turns round, and walks back over the mound and off its far side.
  hold_key(tab, "right", half_turn)
  expect debt_after(tab, "z") == "Borrowed 3° left"
  tab.key_down("up")
  expect becomes_true(4s, () => text_of(tab, ".hint").starts_with("Trim her heading"))
  expect text_of(tab, ".debt") == "Borrowed 3° left"
  wait(1s)
  expect debt_after(tab, "") == "Tail straight"
}
