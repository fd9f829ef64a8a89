// The shape of the nest: six pairs of long eggs, which point in at a bare center.
import ./plane { Point, along }

pub const laid = 12

// An egg's place in the ring, clockwise from north.
pub type Slot = Int where 0 <= it < laid

pub const names: List<Text> = [
  "Amber", "Basil", "Clay", "Dune", "Ember", "Fern", "Grit", "Haze", "Iris", "Jasper", "Kit",
  "Loam",
]

// She can sit only with her feet inside the first of these. The second is where the eggs lie, and
// the third is the edge of the mound.
pub const center_radius = 22.0
pub const egg_radius = 52.0
pub const mound_radius = 82.0

pub const egg_half_length = 14.0
pub const egg_half_width = 7.0

pub fn bearing(slot: Slot) -> F64 {
  F64(slot / 2) * 60.0 + (if slot % 2 == 0 { 19.0 } else { 41.0 })
}

pub fn place(slot: Slot) -> Point { along(bearing(slot), egg_radius) }
