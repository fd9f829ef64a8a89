import test_tabs
import ../testing/canvas { color_on_nest }
import ../testing/playing { stand_up }
import ../testing/tabs { start_season }

with test_tabs

test "an outline shows where her wings will fall before she sits" {
  set_time_limit(120s)
  tab = start_season()
  stand_up(tab)
  (east, north) = (point(66.0, 0.0), point(0.0, -66.0))
  expect color_on_nest(tab, east).b > color_on_nest(tab, north).b + 25
}
