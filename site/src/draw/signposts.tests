import test_tabs { TestColor, css }
import ../rules/runner { Controls, Going, Runner, tick_seconds }
import ./camera { Camera }
import ../testing/canvas { hides, panels_of, stage_of }
import ../testing/overlaps { box_round, shows_whole, signs_shown, with_nest_at }
import ../testing/playing { hold_key }
import ../testing/tabs { start_on_phone, start_season }

with test_tabs

const home_color = TestColor { r: 0x5c, g: 0x36, b: 0x20, a: 255 }
const tip_color = TestColor { r: 0xff, g: 0xfa, b: 0xf0, a: 255 }

test "once the nest is out of sight, a sign points back to it" {
  set_time_limit(120s)
  tab = start_season()

  // She runs north, so the sign belongs below the middle, with its tip just short of the hint.
  above_hint = tab.bounding_box(css(".hint")).y - 42.0
  expect tab.color_at(css("canvas"), 500.0, above_hint) != home_color
  hold_key(tab, "up", 3s)
  expect tab.color_at(css("canvas"), 500.0, above_hint) == home_color
}

test "with home due south, the hint leaves the tip of its sign showing" {
  set_time_limit(120s)
  tab = start_season()
  tab.resize(1280, 760)
  hold_key(tab, "up", 3500ms)
  hold_key(tab, "down", 2s)
  expect not hides(tab, ".hint", tip_color)
}

test "with the nest under the buttons, the sign for home shows, pointing south" {
  set_time_limit(120s)
  tab = start_on_phone()
  tab.resize(390, 664)
  hold_key(tab, "up", 2500ms)
  hold_key(tab, "down", 3s)

  var mother = Runner(origin, 0, stance: :sitting), camera = Camera {}
  for tick in 0..330 {
    mother.tick(Controls { run: tick < 150, brake: tick >= 150 }, Going {})
    camera.follow(mother, tick_seconds)
  }

  frame = camera.frame(stage_of(tab))
  expect tab.bounding_box(css(".pads")).overlaps(box_round(frame.on_screen(origin), 1.0, 1.0))
  sign = home_sign(frame) else panic("there's no sign")
  expect sign.bearing.abs().is_near(180.0, 0.01)
    and shows_whole(sign, panels_of(tab), frame.stage.size)
  expect tab.color_at(css("canvas"), sign.place.x, sign.place.y) == home_color
  expect tab.color_at(css("canvas"), sign.place.x, sign.place.y + 25.0) == tip_color
}

test "the sign for home doesn't blink as the nest passes under the panels and off the screen" {
  set_time_limit(120s)
  (width, height, has_touch) = each((390, 664, true), (1280, 900, false))
  tab = if has_touch { start_on_phone() } else { start_season() }
  tab.resize(width, height)
  (stage, top) = (stage_of(tab), tab.bounding_box(css(".hint")).y)
  for y in stage.middle.y.to_int_clamped()..height + 100 {
    (is_shown, _) = signs_shown(with_nest_at(point(stage.middle.x, F64(y)), stage))
    expect (y, is_shown) == (y, F64(y) > top - 4.0)
  }
}
