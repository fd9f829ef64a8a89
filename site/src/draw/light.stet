// Sunlight, dusk and moonlight.
import browser
import ../rules/calendar { Minute }
import ../rules/plane { Point, along, point }
import ./camera { Frame }
import ./shapes { Pen, disc, faded, glow, mix, wave }

// Shadows swing round with the sun, and are longest when it's low.
pub fn shadow_at(now: Minute) -> Point {
  angle = calendar.sun_angle(now)
  along(angle.to_degrees() - 90.0, 8.0 + 6.0 * angle.cos().abs())
}

// Tints all that has been drawn so far. It stays brightest around `focus`, so that the game can be
// played at night.
pub fn draw_sky(pen: Pen, now: Minute, focus: Point) {
  darkness = calendar.darkness(now)
  if darkness == 0.0 { return }
  light = pen.create_radial_gradient(focus.x, focus.y, 60, focus.x, focus.y, 300)
  light.add_color_stop(0, tint(darkness, 0.36))
  light.add_color_stop(1, tint(darkness, 0.78))
  pen.fill_style = light
  shapes.flood(pen)
}

// The rose of dusk deepens to a moonlit blue.
fn tint(darkness: F64, opacity: F64) -> Text {
  (red, green, blue) =
    (mix(235.0, 12.0, darkness), mix(70.0, 24.0, darkness), mix(60.0, 92.0, darkness))
  "rgb({red.to_fixed(0)} {green.to_fixed(0)} {blue.to_fixed(0)} / {(opacity * darkness).to_fixed(3)})"
}

pub fn draw_fireflies(pen: Pen, frame: Frame, now: Minute, seconds: F64) {
  darkness = calendar.darkness(now)
  if darkness < 0.5 { return }
  for cell in frame.cells(150.0) {
    time = seconds * 0.08 + cell.noise(20)
    place = cell.spot + point(wave(time), wave(time * 1.7)) * 26.0
    faded(pen, (darkness * 2.0 - 1.0) * max(wave(time * 4.0), 0.0), () => {
      glow(pen, place, 9.0, "220 255 130", 0.5)
      disc(pen, place, 1.2, "#f6ffc4")
    })
  }
}

// From above, rain is rings that spread on the sand.
pub fn draw_rain(pen: Pen, frame: Frame, seconds: F64) {
  pen.fill_style = "rgb(50 70 110 / 0.22)"
  shapes.flood(pen)
  for cell in frame.cells(38.0) {
    age = (seconds * 0.9 + cell.noise(21)).floor_mod(1.0)
    pen.begin_path()
    shapes.add_circle(pen, cell.spot, 8.0 * age)
    faded(pen, 0.7 * (1.0 - age), () => shapes.stroke(pen, "#e6f3ff", 0.7))
  }
}
