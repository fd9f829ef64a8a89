// Arrows that point to the nest, the thief and the nearest food when they're off the screen. Those
// for the nest and the thief also show when a panel hides them.
import browser
import ../rules/plane { Point, along, bearing_of, distance, origin, point, turn_between }
import ../rules/season { Season }
import ./animals
import ./camera { Frame }
import ./shapes { Pen, disc, label, mix, oval, placed, polygon, ramp, stroke }
import ./stage { Stage, half_tag, shorter_side, tag_ring }

const food_signs = 3

const home_radius = 19.0
const thief_radius = 13.0

// A disc with a tip that points along `bearing`. It's in screen pixels.
pub data Sign { place: Point, bearing: F64, radius: F64 }

pub fn draw_signposts(pen: Pen, game: Season, frame: Frame) {
  nearest = game.prey.sorted_by(one => distance(one.place, game.mother.place))
  for one in nearest[..min(nearest.size, food_signs)] {
    if game.mother.is_on_mound() or frame.shows(one.place, 0.0) { continue }
    draw_sign(pen, sign_to(frame, one.place, 7.0), animals.color_of(one.kind))
  }

  if home_sign(frame) is some(sign) {
    draw_sign(pen, sign, "#5c3620")
    for bearing in 0..360 by 45 {
      oval(pen, sign.place + along(F64(bearing), 10.5), 2.6, 4.8, "#8fd0c0", bearing: F64(bearing))
    }
  }

  raider = game.thief else return
  if raider.is_a_threat() and thief_sign(frame, raider.place) is some(sign) {
    draw_sign(pen, sign, "#e5281e")
    label(pen, "!", sign.place, 17.0, "white")
  }
}

pub fn home_sign(frame: Frame) -> Sign? {
  if is_in_sight(frame, origin, 30.0) { none } else { sign_to(frame, origin, home_radius) }
}

// It keeps off the sign for home, and off the name tags while she's at the nest.
pub fn thief_sign(frame: Frame, thief: Point) -> Sign? {
  if is_in_sight(frame, thief, 0.0) { return none }
  sign = sign_to(frame, thief, thief_radius)
  circle = circle_for(frame.stage)
  if home_sign(frame) is some(home) {
    least_turn = 2.0 * ((home_radius + 2.0 * thief_radius) / 2.0).atan2(circle).to_degrees()
    turn = turn_between(home.bearing, sign.bearing)
    aside = home.bearing + max(turn.abs(), least_turn).copysign(turn)
    return Sign { ..sign, place: frame.stage.middle + along(aside, circle) }
  }

  inside_tags = tag_ring(frame.scale, frame.lettering)
    - half_tag.length() * frame.lettering
    - tip_length(thief_radius)
  reach = mix(inside_tags, circle, ramp(frame.focus.length(), 0.0, 100.0))
  Sign { ..sign, place: frame.stage.middle + along(sign.bearing, reach) }
}

fn is_in_sight(frame: Frame, target: Point, margin: F64) -> Bool {
  frame.shows(target, margin) and not frame.stage.hides(frame.on_screen(target))
}

fn sign_to(frame: Frame, target: Point, radius: F64) -> Sign {
  bearing = bearing_of(target - frame.focus)
  Sign { place: frame.stage.middle + along(bearing, circle_for(frame.stage)), bearing, radius }
}

// Signs stand on a circle that's small enough to keep their tips clear of the panels.
fn circle_for(stage: Stage) -> F64 {
  min(0.33 * shorter_side(stage.size), stage.room - tip_length(home_radius))
}

fn tip_length(radius: F64) -> F64 { radius * 1.5 + 5.0 }

fn draw_sign(pen: Pen, sign: Sign, color: Str) {
  radius = sign.radius
  placed(pen, sign.place, sign.bearing, () => {
    polygon(
      pen,
      [
        point(-radius * 0.75, -radius * 0.7),
        point(0.0, -tip_length(radius)),
        point(radius * 0.75, -radius * 0.7),
      ],
      "#fffaf0",
    )
    disc(pen, origin, radius, color)
    stroke(pen, "#fffaf0", 2.0)
  })
}

test "a sign stands on the line to what it points at, well inside the screen" {
  frame = camera.Camera { center: point(600.0, 800.0) }.frame(Stage.bare(point(1000.0, 600.0)))
  place = sign_to(frame, origin, home_radius).place
  expect bearing_of(place - point(500.0, 300.0)).is_near(-36.87, 0.01)
  expect distance(place, point(500.0, 300.0)).is_near(198.0, 0.01)
}
