// The fans of feathers that she spreads when she sits, and how much of each egg lies under them.
// The picture is drawn from these same fans, so what looks covered is covered.
import ./egg { Cover }
import ./plane { Point, along }
import ./ring { Slot, laid }

// Where she stands, and the bearings that her body and her tail line up with.
pub data Pose { place: Point, heading: F64, tail_heading: F64 }

// A slice of a circle, which reaches `half_angle` degrees to each side of its bearing.
pub data Fan { pivot: Point, bearing: F64, half_angle: F64, reach: F64 }

// A fan with its angles worked out once, since over a thousand spots are tried against it.
data Shade { pivot: Point, direction: Point, least_cosine: F64, reach: F64 }

fn Fan.shade(self) -> Shade {
  Shade {
    pivot: @pivot,
    direction: along(@bearing, 1.0),
    least_cosine: @half_angle.to_radians().cos(),
    reach: @reach,
  }
}

fn Shade.covers(self, spot: Point) -> Bool {
  offset = spot - @pivot
  length = offset.length()
  length <= @reach and offset.dot(@direction) >= length * @least_cosine
}

// The side is -1 for her left, and 1 for her right.
pub fn Pose.wing(self, side: F64) -> Fan {
  shoulder = @place + along(@heading, 3.0) + along(@heading + 90.0, side * 5.0)
  Fan { pivot: shoulder, bearing: @heading + side * 93.0, half_angle: 46.0, reach: 68.0 }
}

pub fn Pose.hips(self) -> Point { @place - along(@heading, 14.0) }

pub fn Pose.tail_fan(self) -> Fan {
  Fan { pivot: @hips(), bearing: @tail_heading + 180.0, half_angle: 26.0, reach: 62.0 }
}

pub fn Pose.fans(self) -> List<Fan> { [@tail_fan(), @wing(-1.0), @wing(1.0)] }

// An egg's cover is judged at this many spots, which are spread evenly over it.
const spots_per_egg = 100

const spots: List<List<Point>> = List.filled_by(laid, slot => spots_on(slot))

// The spots lie as a sunflower's seeds do, stretched to the shape of the egg.
fn spots_on(slot: Slot) -> List<Point> {
  List.filled_by(spots_per_egg, i => {
    seed = along(F64(i) * 137.508, ((F64(i) + 0.5) / F64(spots_per_egg)).sqrt())
    lengthwise = along(ring.bearing(slot), seed.y * ring.egg_half_length)
    crosswise = along(ring.bearing(slot) + 90.0, seed.x * ring.egg_half_width)
    ring.place(slot) + lengthwise + crosswise
  })
}

pub type Covers = List<Cover> where it.size == laid

pub const uncovered: Covers = List.filled(laid, 0)

// Each egg's cover if she sits like this. A spot that's under two fans counts once.
pub fn Pose.covers(self) -> Covers {
  shades = @fans().map(fan => fan.shade())
  spots.map(egg_spots => {
    egg_spots.count(spot => shades.any(shade => shade.covers(spot))) * 100 / spots_per_egg
  })
}
