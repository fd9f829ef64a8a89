// The land around the nest: a round basin of sand, with boulders and thickets in it.
import random { Rng }
import ./plane { Point, along, distance, origin }

pub const radius = 1150.0

// Nothing stands this near the nest, so there's always room to line up.
pub const clearing_radius = 230.0

const boulder_count = 34
const thicket_count = 58
const least_gap = 50.0

// `variety` picks the details of its shape, and matters only to the picture.
pub data Patch { place: Point, radius: F64, variety: Int }

pub data Scrub { boulders: List<Patch>, thickets: List<Patch> }

pub fn Scrub.new(edit rng: Rng) -> Scrub {
  var patches = List<Patch>()
  while patches.size < boulder_count + thicket_count {
    size = if patches.size < boulder_count {
      between(edit rng, 18.0, 44.0)
    } else {
      between(edit rng, 34.0, 68.0)
    }

    place = spot_between(edit rng, clearing_radius + size, radius - size - least_gap)
    if patches.all(other => distance(other.place, place) > other.radius + size + least_gap) {
      patches.push(Patch { place, radius: size, variety: rng.below(10_000) })
    }
  }

  Scrub { boulders: patches[..boulder_count], thickets: patches[boulder_count..] }
}

pub fn between(edit rng: Rng, low: F64, high: F64) -> F64 { low + (high - low) * rng.float() }

fn spot_between(edit rng: Rng, nearest: F64, furthest: F64) -> Point {
  along(between(edit rng, 0.0, 360.0), between(edit rng, nearest, furthest))
}

// A spot of open sand within a range of distances from the nest.
pub fn Scrub.open_spot(self, edit rng: Rng, nearest: F64, furthest: F64) -> Point {
  loop {
    spot = spot_between(edit rng, nearest, furthest)
    if not @has_thicket_at(spot) and @push_on(spot, 24.0) is none { return spot }
  }
}

pub fn Scrub.has_thicket_at(self, spot: Point) -> Bool {
  @thickets.any(thicket => distance(thicket.place, spot) < thicket.radius)
}

// The move that would take a body of this size clear of a boulder or the cliffs, if it touches one.
pub fn Scrub.push_on(self, spot: Point, size: F64) -> Point? {
  if cliff_push(spot, size) is some(push) { return push }
  boulder = try @boulders.first_where(it => distance(it.place, spot) < it.radius + size)
  away = (spot - boulder.place).normalize() else along(0.0, 1.0)
  away * (boulder.radius + size - distance(boulder.place, spot))
}

pub fn cliff_push(spot: Point, size: F64) -> Point? {
  overlap = spot.length() + size - radius
  if overlap > 0.0 { (origin - spot).normalize_or_zero() * overlap } else { none }
}
