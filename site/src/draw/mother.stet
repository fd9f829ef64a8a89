// The oviraptor herself.
import browser
import ../rules/feathers { Fan, Pose }
import ../rules/plane { Point, along, origin, point }
import ../rules/runner { Runner }
import ./shapes {
  Pen, add_arc, add_blade, add_circle, disc, faded, fill, line, mix, oval, placed, ramp,
  shadow_color, stroke, wave,
}

const dark = "#23224a"
const plumage = "#3a3d7c"
const sheen = "#5a68b4"
const rust = "#c2472b"
const cream = "#fbeed2"

const stride_length = 92.0

// `spread` goes from 0 with her feathers folded to 1 with them fanned out, and `strides` counts her
// steps.
pub data Posture { spread: F64 = 1.0, strides: F64 = 0.0 }

pub fn Posture.follow(edit self, mother: Runner, seconds: F64) {
  wanted = if mother.is_sitting() { 1.0 } else { 0.6 * mother.height() }
  @spread = plane.move_toward(@spread, wanted, 4.0 * seconds)
  if not mother.is_airborne() {
    @strides += (mother.speed * 300.0).sqrt() * seconds / stride_length
  }
}

pub fn draw_mother(pen: Pen, mother: Runner, posture: Posture, shadow: Point, seconds: F64) {
  pose = Pose { ..mother.pose(), place: origin }
  lift = if mother.is_sitting() { 0.3 } else { 0.8 + 2.6 * mother.height() }
  placed(pen, mother.place + shadow * lift, 0.0, () => draw_shadow(pen, pose, posture.spread))
  placed(pen, mother.place, 0.0, scale: 1.0 + 0.28 * mother.height(), () => {
    if not mother.is_sitting() {
      placed(pen, origin, pose.heading, () => draw_legs(pen, mother, posture))
    }

    draw_fan(pen, tail_fan(pose, posture.spread))
    for side in [-1.0, 1.0] {
      draw_fan(pen, wing(pose, side, posture.spread))
      draw_arm(pen, wing(pose, side, posture.spread), side)
    }

    draw_tail(pen, pose, posture.spread)
    placed(pen, origin, pose.heading, () => {
      draw_body(pen)
      draw_head(pen, mother, posture, seconds)
    })
  })
}

// At a spread of 1, these are just the fans that the rules use.
fn wing(pose: Pose, side: F64, spread: F64) -> Fan {
  shoulder = along(pose.heading, 11.0) + along(pose.heading + 90.0, side * 8.0)
  folded = Fan {
    pivot: shoulder,
    bearing: pose.heading + side * 157.0,
    half_angle: 15.0,
    reach: 36.0,
  }

  between(folded, pose.wing(side), spread)
}

fn tail_fan(pose: Pose, spread: F64) -> Fan {
  open = pose.tail_fan()
  folded = Fan {
    ..open,
    pivot: open.pivot + along(open.bearing, 38.0),
    half_angle: 25.0,
    reach: 34.0,
  }

  between(folded, open, spread)
}

fn between(from: Fan, to: Fan, share: F64) -> Fan {
  Fan {
    pivot: from.pivot.mix(to.pivot, share),
    bearing: mix(from.bearing, to.bearing, share),
    half_angle: mix(from.half_angle, to.half_angle, share),
    reach: mix(from.reach, to.reach, share),
  }
}

pub fn add_fan(pen: Pen, fan: Fan) {
  pen.move_to(fan.pivot.x, fan.pivot.y)
  add_arc(pen, fan.pivot, fan.reach, fan.bearing - fan.half_angle, fan.bearing + fan.half_angle)
  pen.close_path()
}

// Rows of feathers, from the longest to the shortest.
const rows = [(1.0, cream), (0.89, dark), (0.8, rust), (0.6, plumage), (0.4, sheen)]

fn draw_fan(pen: Pen, fan: Fan) {
  count = (fan.half_angle * fan.reach / 300.0).to_int_clamped(2, 10) + 2
  step = 2.0 * fan.half_angle / F64(count)
  for (share, color) in rows {
    length = fan.reach * share
    pen.begin_path()
    for i in 0..count {
      bearing = fan.bearing - fan.half_angle + step * (F64(i) + 0.5)
      add_blade(pen, fan.pivot, bearing, length, length * step.to_radians() * 0.52)
    }

    fill(pen, color)
    stroke(pen, "rgb(24 20 52 / 0.45)", 0.5)
  }
}

// It's all one path, so that it's no darker where its parts overlap.
fn draw_shadow(pen: Pen, pose: Pose, spread: F64) {
  pen.begin_path()
  for fan in [tail_fan(pose, spread), wing(pose, -1.0, spread), wing(pose, 1.0, spread)] {
    add_fan(pen, fan)
  }

  for (ahead, radius) in [(-7.0, 12.0), (6.0, 12.5), (19.0, 5.0), (25.0, 4.5), (34.0, 7.0)] {
    add_circle(pen, along(pose.heading, ahead), radius)
  }

  for i in 1..=10 {
    add_circle(pen, pose.hips() - along(pose.tail_heading, F64(i) * 4.5), 8.0 - F64(i) * 0.5)
  }

  fill(pen, shadow_color)
}

// Three clawed fingers lie along the front edge of each wing.
fn draw_arm(pen: Pen, fan: Fan, side: F64) {
  edge = fan.bearing - side * (fan.half_angle - 5.0)
  wrist = fan.pivot + along(edge, fan.reach * 0.5)
  for finger in [-42.0, -22.0, -2.0] {
    line(pen, [wrist, wrist + along(edge + side * finger, 7.5)], "#f2c14e", 1.2)
  }

  line(pen, [fan.pivot, wrist], dark, 4.4)
  line(pen, [fan.pivot, wrist], plumage, 2.6)
}

fn draw_legs(pen: Pen, mother: Runner, posture: Posture) {
  for side in [-1.0, 1.0] {
    swing = if mother.is_airborne() {
      -0.7
    } else {
      side * wave(posture.strides) * ramp(mother.speed, 0.0, 90.0)
    }

    foot = point(side * 13.0, 1.0 - 25.0 * swing)
    line(pen, [point(side * 8.0, 2.0), foot], "#6b4a34", 3.6)
    for toe in [-30.0, 0.0, 30.0] {
      line(pen, [foot, foot + along(toe + side * 8.0, 8.5)], "#6b4a34", 2.0)
    }
  }
}

// The tail is thick at the hips, and bends there.
fn draw_tail(pen: Pen, pose: Pose, spread: F64) {
  (root, bend) = (along(pose.heading, -3.0), pose.hips())
  tip = bend + along(pose.tail_heading, -mix(54.0, 42.0, spread))
  for (width, color) in [(1.0, dark), (0.72, plumage)] {
    for i in 0..=22 {
      share = F64(i) / 22.0
      spot = root.mix(bend, min(share * 2.0, 1.0)).mix(bend.mix(tip, share), share.sqrt())
      is_band = color == plumage and i > 6 and i % 5 == 0
      disc(pen, spot, mix(10.5, 2.4, share.pow(0.7)) * width, if is_band { sheen } else { color })
    }
  }
}

fn draw_body(pen: Pen) {
  oval(pen, origin, 13.0, 20.0, dark)
  oval(pen, point(0.0, -1.0), 11.0, 18.0, plumage)
  pen.begin_path()
  for row in 0..4 {
    for column in -1..=1 {
      root = point(F64(column) * 4.6, -16.0 + F64(row) * 7.0 + F64(column.abs()) * 3.0)
      add_blade(pen, root, 180.0 - F64(column) * 12.0, 7.5, 1.7)
    }
  }

  fill(pen, sheen)
}

// She looks about her when she's still, and bobs her head when she runs.
fn draw_head(pen: Pen, mother: Runner, posture: Posture, seconds: F64) {
  stillness = ramp(mother.speed, 40.0, 0.0)
  glance = 22.0 * stillness * (2.5 * wave(seconds * 0.13)).clamp(-1.0, 1.0)
  skull = point(glance * 0.12, -34.0 + (1.0 - stillness) * 1.6 * wave(posture.strides * 2.0))
  line(pen, [point(0.0, -15.0), skull], dark, 9.0)
  line(pen, [point(0.0, -15.0), skull], plumage, 6.4)
  line(pen, [point(-3.6, -23.0), point(0.0, -21.5), point(3.6, -23.0)], cream, 2.2)
  placed(pen, skull, glance, () => {
    oval(pen, point(0.0, -8.0), 4.2, 6.4, "#f2c14e")
    stroke(pen, "#8a5a1c", 0.6)
    oval(pen, origin, 6.8, 7.6, "#4aa3c7")
    stroke(pen, dark, 0.9)
    for side in [-1.0, 1.0] {
      disc(pen, point(side * 5.0, -2.0), 2.2, cream)
      disc(pen, point(side * 5.4, -2.4), 1.3, "#14121f")
    }

    oval(pen, point(0.0, -2.5), 2.0, 8.5, "#e8452c")
  })
}
