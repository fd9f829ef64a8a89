// The prey, the thief and the chicks.
import browser
import ../rules/plane { Point, along, origin, point }
import ../rules/prey { Prey }
import ../rules/ring
import ../rules/thief { Thief }
import ./shapes {
  Pen, add_blade, disc, fill, glow, line, mix, oval, placed, shadow_color, stroke, wave,
}

pub table color_of(kind: prey.Kind) -> Str {
  :seeds     => "#e5392b"
  :beetle    => "#7b3fd1"
  :dragonfly => "#1aa7e0"
  :lizard    => "#1fa35c"
}

pub fn draw_prey(pen: Pen, one: Prey, shadow: Point) {
  seconds = F64(one.age) / 60.0
  color = color_of(one.kind)
  glow(pen, one.place, 36.0, "255 248 214", 0.6)
  if one.kind == :dragonfly {
    oval(pen, one.place + shadow * 2.4, 11.0, 5.0, shadow_color, bearing: one.heading)
  }

  placed(pen, one.place, one.heading, () => match one.kind {
    :seeds => draw_seeds(pen, color)
    :beetle => draw_beetle(pen, color, seconds)
    :dragonfly => draw_dragonfly(pen, color, seconds)
    :lizard => draw_lizard(
      pen,
      color,
      "#d9f27a",
      seconds * (if one.is_darting() { 7.0 } else if one.fright > 0 { 0.0 } else { 2.0 }),
    )
  })
}

fn draw_seeds(pen: Pen, color: Str) {
  pen.begin_path()
  for frond in 0..8 { add_blade(pen, origin, F64(frond) * 45.0, 18.0, 2.4) }
  fill(pen, "#3f7a48")
  for seed in 0..4 {
    spot = along(F64(seed) * 120.0, if seed == 3 { 0.0 } else { 6.0 })
    disc(pen, spot, 4.4, color)
    stroke(pen, "#7e1a14", 0.7)
    disc(pen, spot - point(1.3, 1.3), 1.2, "#ffd0b8")
  }
}

fn draw_beetle(pen: Pen, color: Str, seconds: F64) {
  for side in [-1.0, 1.0] {
    for leg in -1..=1 {
      reach = F64(leg) * 7.0 + 2.5 * wave(seconds * 4.0 + F64(leg) * 0.5 + side * 0.25)
      line(pen, [origin, point(side * 11.0, reach)], "#251440", 1.3)
    }

    line(
      pen,
      [point(0.0, -8.0), point(side * 4.0, -13.0), point(side * 1.5, -16.0)],
      "#251440",
      1.3,
    )
  }

  disc(pen, point(0.0, -8.0), 4.0, "#251440")
  oval(pen, point(0.0, 1.0), 7.0, 9.0, color)
  line(pen, [point(0.0, -7.5), point(0.0, 9.5)], "#251440", 0.8)
  oval(pen, point(-3.0, -1.0), 1.3, 3.6, "#d4b8ff")
}

fn draw_dragonfly(pen: Pen, color: Str, seconds: F64) {
  pen.begin_path()
  for bearing in [-108.0, -74.0, 74.0, 108.0] {
    add_blade(
      pen,
      point(0.0, -4.0),
      bearing + 7.0 * wave(seconds * 9.0 + bearing * 0.01),
      21.0,
      3.2,
    )
  }

  fill(pen, "rgb(240 252 255 / 0.85)")
  stroke(pen, color, 0.7)
  line(pen, [point(0.0, -6.0), point(0.0, 18.0)], color, 3.0)
  oval(pen, point(0.0, -9.0), 4.0, 3.0, "#0d5d8c")
}

// Its spine ripples once for each of its `strides`.
fn draw_lizard(pen: Pen, color: Str, spot_color: Str, strides: F64) {
  spine = List.filled_by(24, i => {
    point(wave(strides - F64(i) * 0.05) * (0.8 + F64(i) * 0.16), F64(i) * 1.8 - 13.0)
  })

  for side in [-1.0, 1.0] {
    for (joint, beat) in [(3, 0.0), (10, 0.5)] {
      foot = spine[joint] + point(side * 9.5, side * 4.0 * wave(strides + beat))
      line(pen, [spine[joint], foot, foot + point(side * 1.5, -3.0)], color, 2.2)
    }
  }

  for i, joint in spine {
    disc(pen, joint, mix(4.8, 0.9, F64((i - 7).abs()) / 16.0), color)
  }

  for i in 3..16 by 3 { disc(pen, spine[i], 1.3, spot_color) }
  oval(pen, spine[0] - point(0.0, 3.0), 4.0, 6.0, color)
  for side in [-1.0, 1.0] {
    disc(pen, spine[0] + point(side * 2.6, -4.0), 1.0, spot_color)
  }
}

pub fn draw_thief(pen: Pen, raider: Thief, seconds: F64) {
  if raider.is_a_threat() {
    glow(pen, raider.place, 64.0, "235 40 30", 0.3 + 0.1 * wave(seconds * 2.0))
  }

  placed(pen, raider.place, raider.heading, scale: 2.0, () => {
    if raider.errand is :fleeing(true) { oval(pen, point(0.0, -22.0), 7.0, 3.5, "#8fd0c0") }
    draw_lizard(pen, "#3b2f2c", "#f0b43c", seconds * (if raider.is_a_threat() { 1.3 } else { 5.0 }))
  })
}

// A chick walks out from its shell, and then potters about the edge of the mound.
pub fn draw_chick(pen: Pen, slot: ring.Slot, age: F64, shadow: Point) {
  place = chick_place(slot, age)
  heading = plane.bearing_of(chick_place(slot, age + 0.1) - place)
  disc(pen, place + shadow * 0.25, 7.0, shadow_color)
  placed(pen, place, heading + 8.0 * wave(age * 3.0), scale: min(0.6 + age, 1.1), () => {
    pen.begin_path()
    add_blade(pen, origin, 180.0 + 20.0 * wave(age * 2.0), 16.0, 2.8)
    for side in [-1.0, 1.0] {
      add_blade(pen, point(0.0, -2.0), side * (125.0 + 14.0 * wave(age * 5.0)), 11.0, 2.2)
    }

    fill(pen, "#8a5a3a")
    oval(pen, origin, 6.0, 7.0, "#fbe7b2")
    stroke(pen, "#8a5a3a", 0.6)
    for x in [-2.4, 0.0, 2.4] { line(pen, [point(x, -1.0), point(x, 4.0)], "#8a5a3a", 0.9) }
    oval(pen, point(0.0, -11.5), 1.8, 2.6, "#e8892c")
    disc(pen, point(0.0, -7.5), 4.2, "#fff3cf")
    stroke(pen, "#8a5a3a", 0.6)
    for side in [-1.0, 1.0] { disc(pen, point(side * 2.5, -8.6), 0.9, "#14121f") }
  })
}

fn chick_place(slot: ring.Slot, age: F64) -> Point {
  (out, own_pace) = (min(age / 2.0, 1.0), 0.05 + F64(slot) * 0.004)
  bearing =
    ring.bearing(slot) + 26.0 * wave(age * own_pace) * (if slot % 2 == 0 { -1.0 } else { 1.0 })
  along(bearing, mix(ring.egg_radius, 86.0 + 7.0 * wave(age * own_pace * 2.3), out))
}
