import test_tabs { BrowserTab, TestColor, css, wait }
import ../playing { hold_key, start_on_phone, start_season }

with test_tabs

const name_color = TestColor { r: 0xff, g: 0xc8, b: 0x61, a: 255 }
const tip_color = TestColor { r: 0xff, g: 0xfa, b: 0xf0, a: 255 }

// Whether the canvas has this color anywhere under a panel.
fn hides(tab: BrowserTab, panel: Str, color: TestColor) -> Bool {
  box = tab.bounding_box(css(panel))
  for down in 0..box.height.to_int_clamped() by 3 {
    for across in 0..box.width.to_int_clamped() by 2 {
      if tab.color_at(css("canvas"), box.x + F64(across), box.y + F64(down)) == color {
        return true
      }
    }
  }

  false
}

test "on a phone, neither the dial nor the hint lies over an egg's name" {
  set_time_limit(120s)
  (width, height, panel) = each((390, 664, ".dial"), (320, 568, ".dial"), (667, 375, ".hint"))
  tab = start_on_phone()
  tab.resize(width, height)
  tab.tap("Run")
  wait(500ms)
  expect not hides(tab, panel, name_color)
}

test "with home due south, the hint leaves the tip of its sign showing" {
  set_time_limit(120s)
  tab = start_season()
  tab.resize(1280, 760)
  hold_key(tab, "up", 3500ms)
  hold_key(tab, "down", 2s)
  expect not hides(tab, ".hint", tip_color)
}
