import test_tabs { BrowserTab, TestColor, css, open_tab, wait }
import ./rules/plane { Point }
import ./rules/ring

with test_tabs

// The color of a place on the ground, while the camera is on the nest in a window 660 pixels high.
fn color_on_nest(tab: BrowserTab, place: Point) -> TestColor {
  tab.color_at(css("canvas"), 500.0 + 2.0 * place.x, 330.0 + 2.0 * place.y)
}

fn is_egg_colored(color: TestColor) -> Bool { color.g > color.r + 20 and color.g > color.b }

test "her feathers hide the eggs that they cover, until she gets up" {
  tab = open_tab("/")
  tab.resize(1000, 660)
  wait(100ms)
  showing = List.filled_by(12, slot => is_egg_colored(color_on_nest(tab, ring.place(slot))))
  expect showing[0] and showing[1] and not showing[2] and not showing[3]
  tab.press("up")
  wait(1s)
  for slot in [1, 2, 3, 4, 7, 8, 9, 10] {
    expect is_egg_colored(color_on_nest(tab, ring.place(slot)))
  }
}

test "night falls while she sits, and the sand turns blue" {
  tab = open_tab("/")
  tab.resize(1000, 660)
  tab.set_frame_rate(4)
  wait(500ms)
  by_day = color_on_nest(tab, plane.point(-230.0, 0.0))
  tab.press("up")
  wait(500ms)
  tab.press("down")
  wait(18s)
  by_night = color_on_nest(tab, plane.point(-230.0, 0.0))
  expect by_day.r > 200 and by_night.r < 120 and by_night.b * 2 > by_night.r
}
