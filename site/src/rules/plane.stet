// Places on the ground, which is seen from above. The nest is at zero, x is east and y is south.
import vectors { Vec2, vec2 }

pub type Point = Vec2<F64>

pub fn point(x: F64, y: F64) -> Point { vec2(x, y) }

pub const origin = point(0.0, 0.0)

// The point at `distance` along a compass bearing, which is in degrees clockwise from north.
pub fn along(bearing: F64, distance: F64) -> Point {
  radians = bearing.floor_mod(360.0).to_radians()
  point(radians.sin() * distance, -radians.cos() * distance)
}

pub fn bearing_of(offset: Point) -> F64 { offset.x.atan2(-offset.y).to_degrees() }

pub fn distance(a: Point, b: Point) -> F64 { (a - b).length() }

// The shorter turn from one bearing to another, which is positive if it's clockwise.
pub fn turn_between(from: F64, to: F64) -> F64 { (to - from + 180.0).floor_mod(360.0) - 180.0 }

pub fn move_toward(from: F64, to: F64, step: F64) -> F64 { from + (to - from).clamp(-step, step) }
