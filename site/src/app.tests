import test_tabs { BrowserTab, TestColor, css, open_tab, wait }
import ./rules/plane { Point }
import ./rules/ring

with test_tabs

// The color of a place on the ground, while the camera is on the nest in a window 660 pixels high.
fn color_on_nest(tab: BrowserTab, place: Point) -> TestColor {
  tab.color_at(css("canvas"), 500.0 + 2.0 * place.x, 330.0 + 2.0 * place.y)
}

test "twelve blue-green eggs lie in a ring" {
  tab = open_tab("/")
  tab.resize(1000, 660)
  wait(100ms)
  for slot in 0..ring.laid {
    color = color_on_nest(tab, ring.place(slot))
    expect color.g > color.r
  }
}
