import test_tabs { BrowserTab, css, wait }
import ./playing { hold_key, start_on_phone, text_of }

with test_tabs

type Control = key(name: Text) | pad(label: Text) | pointer | finger

fn take_hold(tab: BrowserTab, control: Control) {
  match control {
    :key(name) => tab.key_down(name)
    :pad(label) => tab.finger_down(label, 20.0, 20.0)
    :pointer => tab.point_at(css("canvas"), 300.0, 400.0)
    :finger => {
      tab.finger_down(css("canvas"), 300.0, 400.0)
      tab.finger_move(css("canvas"), 235.0, 400.0)
    }
  }
}

fn drop_hold(tab: BrowserTab, control: Control, is_paused: Bool) {
  match control {
    :key(name) => tab.key_up(name)
    :pad(_) | :finger => tab.finger_up()
    :pointer if is_paused => tab.hover("Resume")  // On a menu, it isn't steering her.
    :pointer => tab.point_at(css("canvas"), 195.0, 400.0)
  }
}

// The time, her heading, her tail and her speed, after a run with one control held.
fn outcome(control: Control, pauses: Bool, drops: Bool) -> List<Text> {
  tab = start_on_phone()
  hold_key(tab, "up", 2s)
  take_hold(tab, control)
  wait(100ms)
  if pauses {
    tab.press("p")
    wait(500ms)
  }

  if drops { drop_hold(tab, control, pauses) }
  if pauses { tab.press("p") }
  wait(200ms)
  readings = [
    text_of(tab, ".almanac h2"),
    tab.attribute(css(".beak"), "transform") else "",
    text_of(tab, ".debt"),
    tab.attribute(css(".speed span"), "style") else "",
  ]

  tab.close()
  readings
}

test "a pause makes no difference to her, whether a control is held through it or let go" {
  set_time_limit(10m)
  control = each(Control.key("down"), :key("e"), :pad("Steer left"), :pointer, :finger)
  (kept, dropped) = (outcome(control, false, false), outcome(control, false, true))
  expect kept != dropped
  expect outcome(control, true, false) == kept
  expect outcome(control, true, true) == dropped
}
