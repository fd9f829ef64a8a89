// Fits the nest and its name tags into the part of the screen that the panels leave clear. All of
// it is in CSS pixels.
import page { Rect }
import ../rules/plane { Point, along, point }
import ../rules/ring { Slot, mound_radius }

// How much ground fits across the shorter side of the screen, if there's room for the nest.
pub const nest_span = 330.0

// These are in sizes of the tags' lettering: half of the largest tag, how far each stands from the
// mound, and the smallest ring that twelve can be spread round.
pub const half_tag = point(2.15, 1.75)
const tag_gap = 3.0
const tightest_ring = 7.0

// The most that style.css leaves between two panels, and between one and the edge of the screen.
const panel_gap = 8.0
const panel_inset = 16.0

// The nest is drawn at `middle`, and at no more than `nest_scale`. No panel is within `room` of it.
// The buttons count as panels.
pub data Stage { size: Point, middle: Point, room: F64, nest_scale: F64, panels: List<Rect> }

// The nest shrinks, and leaves the middle of the screen, no more than it has to.
pub fn Stage.new(size: Point, clear: Rect, take panels: List<Rect>) -> Stage {
  full_scale = shorter_side(size) / nest_span
  lettering = lettering_at(full_scale)
  half_clear = point(clear.width, clear.height) / 2.0
  clear_middle = point(clear.x, clear.y) + half_clear

  // No tag is nearer than 15° to a point of the compass.
  outermost = along(75.0, 1.0).x
  widest_ring = shorter_side(half_clear - half_tag * lettering) / outermost
  ring_radius = min(tag_ring(full_scale, lettering), max(widest_ring, tightest_ring * lettering))

  slack = (half_clear - half_tag * lettering).map(half => max(half - ring_radius * outermost, 0.0))
  wanted = size / 2.0 - clear_middle
  shift = point(wanted.x.clamp(-slack.x, slack.x), wanted.y.clamp(-slack.y, slack.y))
  Stage {
    size,
    middle: clear_middle + shift,
    room: shorter_side(half_clear - shift.abs()),
    nest_scale: min((ring_radius - tag_gap * lettering) / mound_radius, full_scale),
    panels,
  }
}

// A screen that has no panels.
pub fn Stage.bare(size: Point) -> Stage {
  Stage(size, Rect { x: 0.0, y: 0.0, width: size.x, height: size.y }, [])
}

// The slits beside a panel count as hidden, or a sign would blink as its target crossed one.
pub fn Stage.hides(self, spot: Point) -> Bool {
  around = Rect {
    x: max(min(spot.x, @size.x - panel_inset), panel_inset) - panel_gap / 2.0,
    y: max(min(spot.y, @size.y - panel_inset), panel_inset) - panel_gap / 2.0,
    width: panel_gap,
    height: panel_gap,
  }

  @panels.any(panel => panel.overlaps(around))
}

pub fn shorter_side(size: Point) -> F64 { max(min(size.x, size.y), 1.0) }

pub fn lettering_at(scale: F64) -> F64 { (scale * 7.0).round().clamp(11.0, 16.0) }

// How far the tags stand from the middle of the nest.
pub fn tag_ring(scale: F64, lettering: F64) -> F64 {
  max(mound_radius * scale + tag_gap * lettering, tightest_ring * lettering)
}

// Where a tag stands, from the middle of the nest. The tags are 30° apart, which is a little wider
// than a pair's eggs. On a tight ring they step aside toward its corners, so that they never touch.
pub fn tag_offset(slot: Slot, scale: F64, lettering: F64) -> Point {
  (radius, half) = (tag_ring(scale, lettering), half_tag * lettering)
  inner = half.map(least => max(along(15.0, radius).x, least))
  corner = (inner + half * 2.0).map(least => max(along(45.0, radius).x, least))
  spot = along(15.0 + 30.0 * F64(slot), radius)
  least = if slot % 3 == 1 { corner } else { inner }
  point(max(spot.x.abs(), least.x).copysign(spot.x), max(spot.y.abs(), least.y).copysign(spot.y))
}
