import test_tabs { wait }
import ../testing/readings { heading, text_of }
import ../testing/tabs { start_on_phone, start_season }

with test_tabs

test "there are no pads without a touch screen" {
  set_time_limit(120s)
  expect not start_season().is_visible("Run")
  expect start_on_phone().is_visible("Run")
}

test "one thumb runs while the other steers, and neither swings her tail" {
  set_time_limit(120s)
  tab = start_on_phone()
  tab.finger_down("Run", 20.0, 20.0)
  wait(1800ms)
  tab.finger_down("Steer left", 20.0, 20.0, finger: 2)
  tab.finger_move("Steer left", 10.0, 30.0, finger: 2)
  wait(300ms)
  expect heading(tab) < 0
  expect text_of(tab, ".footing p") == "Tail straight | Too fast for eggs"

  tab.cancel_touch()
  wait(2s)
  expect text_of(tab, ".pace") == "Safe among eggs"
}
