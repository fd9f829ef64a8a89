// Boulders and thickets.
import browser
import ../rules/plane { Point, along }
import ../rules/scrub { Patch }
import ./shapes { Pen, add_blade, add_circle, disc, fill, noise, polygon, shadow_color, wave }

pub fn draw_boulder(pen: Pen, boulder: Patch, shadow: Point) {
  rim = List.filled_by(9, i => {
    along(
      F64(i) * 40.0 + 22.0 * noise(boulder.variety, i),
      boulder.radius * (1.0 + 0.14 * noise(i, boulder.variety)),
    )
  })

  polygon(pen, rim.map(corner => boulder.place + corner + shadow), shadow_color)
  top = rim.map(corner => boulder.place + corner * 0.6 - shadow * 0.2)
  polygon(pen, rim.map(corner => boulder.place + corner), "#94573d")

  // Each face is lit by how squarely it meets the sun.
  for i, corner in rim {
    next = (i + 1) % rim.size
    facing = -(corner + rim[next]).normalize_or_zero().dot(shadow.normalize_or_zero())
    face = [boulder.place + corner, boulder.place + rim[next], top[next], top[i]]
    polygon(pen, face, "hsl(19 38% {(44.0 + 11.0 * facing).to_fixed(0)}%)")
  }

  polygon(pen, top, "#c48c68")
  disc(pen, top[0].mix(top[4], 0.3), boulder.radius * 0.11, "#c9b06a")
  disc(pen, top[1].mix(top[5], 0.25), boulder.radius * 0.06, "#c9b06a")
}

// From the lowest leaves to the highest.
const greens = ["#47603a", "#62803f", "#8aa254"]

pub fn draw_thicket(pen: Pen, thicket: Patch, shadow: Point, seconds: F64) {
  shrubs = List.filled_by(6, i => {
    bearing = F64(i) * 72.0 + 50.0 * noise(thicket.variety, i)
    thicket.place + along(bearing, if i == 5 { 0.0 } else { thicket.radius * 0.55 })
  })

  size = thicket.radius * 0.56
  pen.begin_path()
  for shrub in shrubs { add_circle(pen, shrub + shadow * 0.7, size * 0.86) }
  fill(pen, shadow_color)

  for level, green in greens {
    sway = wave(seconds * 0.3 + noise(thicket.variety, 9)) * 2.5 * F64(level)
    length = size * (1.0 - 0.26 * F64(level))
    pen.begin_path()
    for i, shrub in shrubs {
      for leaf in 0..9 {
        bearing = F64(leaf * 40 + level * 20 + i * 13) + sway
        add_blade(pen, shrub, bearing, length * (0.8 + 0.3 * noise(leaf, i)), length * 0.17)
      }
    }

    fill(pen, green)
  }
}
