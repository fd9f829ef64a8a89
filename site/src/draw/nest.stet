// The mound and its ring of eggs.
import browser
import ../rules/calendar { celsius }
import ../rules/clutch { Clutch }
import ../rules/egg { Egg }
import ../rules/plane { Point, along, origin, point }
import ../rules/ring { Slot, egg_half_length, egg_half_width, laid }
import ./shapes {
  Pen, add_circle, add_line, disc, faded, fill, line, noise, oval, placed, polygon, ramp,
  shadow_color, stroke, wave,
}

const shell_color = "#8fd0c0"

pub fn draw_nest(pen: Pen, clutch: Clutch, shadow: Point, seconds: F64) {
  draw_mound(pen, shadow)
  for slot in 0..laid {
    one = clutch.eggs[slot]
    if one.is_waiting() {
      oval(
        pen,
        ring.place(slot) + shadow * 0.22,
        egg_half_width,
        egg_half_length,
        shadow_color,
        bearing: ring.bearing(slot),
      )
    }

    placed(
      pen,
      ring.place(slot),
      ring.bearing(slot) + rocking(one, slot, seconds),
      () => draw_egg(pen, one, slot),
    )
  }
}

fn draw_mound(pen: Pen, shadow: Point) {
  disc(pen, shadow * 0.4, ring.mound_radius, shadow_color)
  disc(pen, origin, ring.mound_radius, "#d2945a")
  disc(pen, origin, ring.mound_radius - 10.0, "#a96c41")
  disc(pen, origin, ring.egg_radius - 18.0, "#c58750")
  disc(pen, origin, ring.center_radius, "#e9bd80")
  for layer, color in ["#7d5432", "#ecd096", "#9c7a3c"] {
    pen.begin_path()
    for twig in 0..44 {
      bearing = F64(twig) * 8.2 + 9.0 * noise(twig, layer)
      from = along(bearing, ring.mound_radius - 11.0 + 13.0 * noise(twig, layer, salt: 1))
      to = along(bearing + 13.0, ring.mound_radius - 11.0 + 13.0 * noise(twig, layer, salt: 2))
      add_line(pen, [from, to])
    }

    stroke(pen, color, 1.1)
  }
}

// An egg rocks now and then once its chick is nearly ready.
fn rocking(one: Egg, slot: Slot, seconds: F64) -> F64 {
  if not one.is_waiting() or one.percent_grown() < 88 { return 0.0 }
  6.0 * wave(seconds * 4.0) * max(wave(seconds * 0.5 + F64(slot) * 0.37), 0.0)
}

fn draw_egg(pen: Pen, one: Egg, slot: Slot) {
  match one.fate {
    :waiting => draw_living_egg(pen, one, slot)
    :hatched(_) => draw_shards(pen, slot, shell_color)
    :lost(_, :stolen) => oval(pen, origin, egg_half_width - 1.0, egg_half_length - 1.0, "#875231")
    :lost(_, :trampled) => {
      oval(pen, origin, 8.0, 10.0, "#875231")
      draw_shards(pen, slot, "#9a9c94")
    }
    :lost(_, _) => draw_shell(pen, slot, "#8b8d89", "#6d706e")
  }
}

fn draw_living_egg(pen: Pen, one: Egg, slot: Slot) {
  draw_shell(pen, slot, shell_color, "#4f9c90")
  frost = ramp(
    F64(one.warmth),
    F64(egg.chilling_warmth + celsius),
    F64(egg.chilling_warmth - 5 * celsius),
  )
  faded(pen, frost * 0.8, () => oval(pen, origin, egg_half_width, egg_half_length, "#e9f3ff"))
  if one.is_cracked {
    crack = [
      point(-6.5, -3.0), point(-3.0, 0.0), point(-1.0, -4.0), point(2.0, 1.0), point(6.5, -2.0),
    ]
    line(pen, crack, "#23302e", 1.1)
  }
}

fn draw_shell(pen: Pen, slot: Slot, color: Str, speckle_color: Str) {
  oval(pen, origin, egg_half_width, egg_half_length, color)
  stroke(pen, speckle_color, 0.7)
  oval(pen, point(-2.2, -3.0), 1.8, 6.5, "rgb(255 255 255 / 0.38)")
  pen.begin_path()
  for i in 0..10 {
    spot = along(360.0 * noise(slot, i), 0.3 + 0.55 * noise(i, slot, salt: 1))
    add_circle(pen, point(spot.x * egg_half_width, spot.y * egg_half_length), 0.55)
  }

  fill(pen, speckle_color)
}

fn draw_shards(pen: Pen, slot: Slot, color: Str) {
  for end in [0.0, 180.0] {
    placed(pen, along(end, 3.0), end + 40.0 * (noise(slot, end.to_int_clamped()) - 0.5), () => {
      polygon(
        pen,
        [
          point(-6.5, -1.0), point(-5.5, -7.0), point(-2.5, -11.0), point(2.5, -11.0),
          point(5.5, -7.0), point(6.5, -1.0), point(3.5, -4.0), point(1.0, 0.0), point(-2.5, -4.0),
        ],
        color,
      )
      oval(pen, point(0.0, -5.5), 3.6, 2.0, "#fbf3dd")
    })
  }
}
