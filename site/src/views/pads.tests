import test_tabs { css, wait }
import ../testing/readings { heading, text_of }
import ../testing/tabs { start_on_phone, start_season }

with test_tabs

test "there are no pads without a touch screen" {
  set_time_limit(120s)
  expect not start_season().is_visible("Run")
  expect start_on_phone().is_visible("Run")
}

test "on a small phone, nothing covers her belly or her pace" {
  set_time_limit(120s)
  (width, height, gauge, neighbor) =
    each((320, 568, ".almanac", ".dial"), (667, 375, ".footing", "[aria-label=Leap]"))
  tab = start_on_phone()
  tab.resize(width, height)
  expect not tab.bounding_box(css(gauge)).overlaps(tab.bounding_box(css(neighbor)))
}

test "on phones and tablets, either way up, the panels and buttons fit and keep apart" {
  set_time_limit(120s)
  tab = start_on_phone()
  tab.set_frame_rate(4)

  // This brings up the longest words that the gauges have.
  tab.tap("Run")
  tab.key_down("e")
  wait(1s)
  tab.press("down")
  wait(15s)
  expect text_of(tab, ".debt") == "Borrowed 36° right"
    and text_of(tab, ".almanac h2").starts_with("Night")

  for (short, long) in [
    (320, 568), (360, 640), (375, 667), (360, 740), (390, 760), (393, 852), (430, 932), (600, 960),
    (768, 1024),
  ] {
    for (width, height) in [(short, long), (long, short)] {
      tab.resize(width, height)
      boxes = tab.bounding_boxes(css(".instruments .panel, .instruments button"))
      for i, box in boxes {
        is_on_screen =
          0.0 <= box.x <= F64(width) - box.width and 0.0 <= box.y <= F64(height) - box.height
        is_clear = not boxes[..i].any(other => other.overlaps(box))
        expect (width, height, is_on_screen, is_clear) == (width, height, true, true)
      }

      expect not tab.overflows_horizontally(css(".instruments .panel, .footing p"))
      expect tab.bounding_boxes(css(".pads button")).all(box => box.width >= 44.0)
    }
  }
}

test "in a window that's too small for all the panels, the pads are still on the screen" {
  set_time_limit(120s)
  (width, height) = each((320, 320), (480, 260), (568, 220))
  tab = start_on_phone()
  tab.resize(width, height)
  expect tab.bounding_boxes(css(".pads button")).all(box => box.y + box.height <= F64(height))
}

test "one thumb runs while the other steers, and neither swings her tail" {
  set_time_limit(120s)
  tab = start_on_phone()
  tab.finger_down("Run", 20.0, 20.0)
  wait(1800ms)
  tab.finger_down("Steer left", 20.0, 20.0, finger: 2)
  tab.finger_move("Steer left", 10.0, 30.0, finger: 2)
  wait(300ms)
  expect heading(tab) < 0
  expect text_of(tab, ".footing p") == "Tail straight | Too fast for eggs"

  tab.cancel_touch()
  wait(2s)
  expect text_of(tab, ".pace") == "Safe among eggs"
}

test "in a low window, Pause isn't under a pad" {
  set_time_limit(120s)
  tab = start_on_phone()
  tab.resize(568, 220)
  pause = tab.bounding_box("Pause")
  expect not tab.bounding_boxes(css(".pads button")).any(pad => pad.overlaps(pause))
  tab.tap("Pause")
  expect tab.is_visible("Resume")
}
