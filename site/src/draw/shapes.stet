// Small shapes that the rest of the picture is made of. Bearings are in degrees, as in the rules.
import browser
import math { tau }
import ../rules/plane { Point, along }

pub type Pen = CanvasRenderingContext2D

pub const shadow_color = "rgb(84 36 22 / 0.28)"

// A number from 0 to 1 that looks random, and is always the same for the same arguments.
pub fn noise(a: Int, b: Int, salt: Int = 0) -> F64 {
  (
    (F64(a) * 127.1 + F64(b) * 311.7 + F64(salt) * 74.7).floor_mod(tau).sin() * 43758.5453
  ).floor_mod(1.0)
}

pub fn mix(from: F64, to: F64, share: F64) -> F64 { from + (to - from) * share }

// How far `value` has come from `from` to `to`, between 0 and 1.
pub fn ramp(value: F64, from: F64, to: F64) -> F64 {
  ((value - from) / (to - from)).clamp(0.0, 1.0)
}

// Swings between -1 and 1, once for each whole number of `turns`.
pub fn wave(turns: F64) -> F64 { (turns.floor_mod(1.0) * tau).sin() }

// Runs `draw` with `place` as its zero, and with up as the direction of `bearing`.
pub fn placed(pen: Pen, place: Point, bearing: F64, draw: fn(), scale: F64 = 1.0) {
  pen.save()
  pen.translate(place.x, place.y)
  pen.rotate(bearing.to_radians())
  pen.scale(scale, scale)
  draw()
  pen.restore()
}

pub fn faded(pen: Pen, opacity: F64, draw: fn()) {
  pen.save()
  pen.global_alpha = pen.global_alpha * opacity
  draw()
  pen.restore()
}

pub fn fill(pen: Pen, color: Str) {
  pen.fill_style = color
  pen.fill()
}

// Adds a square that reaches past anything that the camera can see.
pub fn add_everywhere(pen: Pen) { pen.rect(-8000, -8000, 16_000, 16_000) }

pub fn flood(pen: Pen) {
  pen.begin_path()
  add_everywhere(pen)
  pen.fill()
}

pub fn stroke(pen: Pen, color: Str, width: F64) {
  pen.stroke_style = color
  pen.line_width = width
  pen.stroke()
}

// Adds a circle to the path, so that many can be filled at once.
pub fn add_circle(pen: Pen, center: Point, radius: F64) {
  pen.move_to(center.x + radius, center.y)
  pen.arc(center.x, center.y, radius, 0, tau)
}

pub fn add_line(pen: Pen, points: [Point]) {
  for i, at in points {
    if i == 0 { pen.move_to(at.x, at.y) } else { pen.line_to(at.x, at.y) }
  }
}

pub fn add_arc(pen: Pen, center: Point, radius: F64, from: F64, to: F64) {
  pen.arc(center.x, center.y, radius, (from - 90.0).to_radians(), (to - 90.0).to_radians())
}

pub fn disc(pen: Pen, center: Point, radius: F64, color: Str) {
  pen.begin_path()
  add_circle(pen, center, radius)
  fill(pen, color)
}

pub fn oval(
  pen: Pen,
  center: Point,
  half_width: F64,
  half_length: F64,
  color: Str,
  bearing: F64 = 0.0,
) {
  pen.begin_path()
  pen.ellipse(center.x, center.y, half_width, half_length, bearing.to_radians(), 0, tau)
  fill(pen, color)
}

pub fn line(pen: Pen, points: [Point], color: Str, width: F64) {
  pen.begin_path()
  add_line(pen, points)
  stroke(pen, color, width)
}

pub fn polygon(pen: Pen, points: [Point], color: Str) {
  pen.begin_path()
  add_line(pen, points)
  fill(pen, color)
}

// A pool of light that fades out to its edge. The color is three numbers, such as "255 200 90".
pub fn glow(pen: Pen, center: Point, radius: F64, color: Str, opacity: F64) {
  light = pen.create_radial_gradient(center.x, center.y, 0, center.x, center.y, radius)
  light.add_color_stop(0, "rgb({color} / {opacity.to_fixed(3)})")
  light.add_color_stop(1, "rgb({color} / 0)")
  pen.fill_style = light
  pen.fill_rect(center.x - radius, center.y - radius, 2.0 * radius, 2.0 * radius)
}

// Adds a leaf or a feather, which is narrow at its root and round at its tip.
pub fn add_blade(pen: Pen, root: Point, bearing: F64, length: F64, half_width: F64) {
  tip = root + along(bearing, length)
  side = along(bearing + 90.0, half_width * 1.5)
  widest = root + along(bearing, length * 0.7)
  (left, right) = (widest - side, widest + side)
  pen.move_to(root.x, root.y)
  pen.bezier_curve_to(left.x, left.y, tip.x - side.x * 0.7, tip.y - side.y * 0.7, tip.x, tip.y)
  pen.bezier_curve_to(tip.x + side.x * 0.7, tip.y + side.y * 0.7, right.x, right.y, root.x, root.y)
}

// Centered text, with a dark edge so that it can be read on sand or at night.
pub fn label(pen: Pen, text: Str, center: Point, size: F64, color: Str) {
  pen.font = "600 {size.to_fixed(1)}px system-ui, sans-serif"
  pen.text_align = :center
  pen.text_baseline = :middle
  pen.stroke_style = "rgb(43 24 20 / 0.85)"
  pen.line_width = size * 0.26
  pen.stroke_text(text, center.x, center.y)
  pen.fill_style = color
  pen.fill_text(text, center.x, center.y)
}
