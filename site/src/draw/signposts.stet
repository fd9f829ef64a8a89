// Arrows that point to the nest, the thief and the nearest food when they're off the screen.
import browser
import ../rules/plane { Point, along, bearing_of, distance, origin, point }
import ../rules/season { Season }
import ./animals
import ./camera { Frame }
import ./shapes { Pen, disc, label, oval, placed, polygon, stroke }

const food_signs = 3

pub fn draw_signposts(pen: Pen, game: Season, frame: Frame) {
  nearest = game.prey.sorted_by(one => distance(one.place, game.mother.place))
  for one in nearest[..min(nearest.size, food_signs)] {
    if game.mother.is_on_mound() or frame.shows(one.place, 0.0) { continue }
    _ = draw_sign(pen, frame, one.place, 7.0, animals.color_of(one.kind))
  }

  if not frame.shows(origin, 30.0) {
    place = draw_sign(pen, frame, origin, 19.0, "#5c3620")
    for bearing in 0..360 by 45 {
      oval(pen, place + along(F64(bearing), 10.5), 2.6, 4.8, "#8fd0c0", bearing: F64(bearing))
    }
  }

  if game.thief is some(raider) and raider.is_a_threat() and not frame.shows(raider.place, 0.0) {
    label(pen, "!", draw_sign(pen, frame, raider.place, 13.0, "#e5281e"), 17.0, "white")
  }
}

// Signs stand on a circle that's small enough to keep clear of the panels.
fn sign_place(frame: Frame, target: Point) -> Point {
  frame.size / 2.0
    + along(bearing_of(target - frame.center), 0.33 * min(frame.size.x, frame.size.y))
}

// Returns where it was drawn.
fn draw_sign(pen: Pen, frame: Frame, target: Point, radius: F64, color: Str) -> Point {
  place = sign_place(frame, target)
  placed(pen, place, bearing_of(target - frame.center), () => {
    polygon(
      pen,
      [
        point(-radius * 0.75, -radius * 0.7),
        point(0.0, -radius * 1.5 - 5.0),
        point(radius * 0.75, -radius * 0.7),
      ],
      "#fffaf0",
    )
    disc(pen, origin, radius, color)
    stroke(pen, "#fffaf0", 2.0)
  })

  place
}

test "a sign stands on the line to what it points at, well inside the screen" {
  frame = Frame { center: point(600.0, 800.0), scale: 1.0, size: point(1000.0, 600.0) }
  place = sign_place(frame, origin)
  expect bearing_of(place - point(500.0, 300.0)).is_near(-36.87, 0.01)
  expect distance(place, point(500.0, 300.0)).is_near(198.0, 0.01)
}
