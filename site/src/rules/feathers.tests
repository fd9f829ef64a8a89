fn centered(heading: F64) -> Pose { Pose { place: plane.origin, heading, tail_heading: heading } }

// The first letter of each egg that's at least half covered.
fn covered_eggs(pose: Pose) -> Text {
  covers = pose.covers()
  var letters = ""
  for slot, name in ring.names {
    if covers[slot] >= 50 { letters.add(name.first_bytes(1)) }
  }

  letters
}

test "facing a pair of eggs leaves just that pair bare" {
  expect covered_eggs(centered(30.0)) == "CDEFGHIJKL"
  expect covered_eggs(centered(210.0)) == "ABCDEFIJKL"
}

test "facing the gap between two pairs covers far fewer" {
  expect covered_eggs(centered(0.0)) == "CDFGIJ"
}

test "a curled tail uncovers the eggs behind her" {
  expect covered_eggs(Pose { ..centered(30.0), tail_heading: -50.0 }) == "CDEFIJKL"
}

test "sitting off center loses the far tips of the eggs on the other side" {
  covers = Pose { ..centered(0.0), place: plane.point(20.0, 0.0) }.covers()
  expect covers[2] == 100 and covers[3] == 100
  expect 0 < covers[8] < 70 and 0 < covers[9] < 70
}

type Bearing = Int where 0 <= it < 360
type Bend = Int where -81 <= it <= 81
type Offset = Int where -15 <= it <= 15

// Measures an egg on a fine grid, with other geometry than the real code's.
fn measured_cover(pose: Pose, slot: Slot) -> Int {
  outward = ring.place(slot).normalize_or_zero()
  fans = pose.fans()
  var inside = 0, covered = 0
  for row in -20..=20 {
    for column in -20..=20 {
      if row * row + column * column > 400 { continue }
      spot = ring.place(slot)
        + outward * (F64(row) * ring.egg_half_length / 20.0)
        + outward.perpendicular() * (F64(column) * ring.egg_half_width / 20.0)
      inside += 1
      if fans.any(fan => is_in_slice(fan, spot - fan.pivot)) { covered += 1 }
    }
  }

  covered * 100 / inside
}

fn is_in_slice(fan: Fan, offset: Point) -> Bool {
  ahead = offset.dot(along(fan.bearing, 1.0))
  offset.length() <= fan.reach and ahead >= offset.length() * fan.half_angle.to_radians().cos()
}

test "an egg's cover is within a tenth of the area that's really under feathers" (
  heading: Bearing,
  bend: Bend,
  x: Offset,
  y: Offset,
  slot: Slot,
) {
  place = plane.point(F64(x), F64(y))
  pose = Pose { place, heading: F64(heading), tail_heading: F64(heading + bend) }
  expect (pose.covers()[slot] - measured_cover(pose, slot)).abs() <= 10
}

test "no heading covers every egg" (heading: Bearing, bend: Bend) {
  pose = Pose { ..centered(F64(heading)), tail_heading: F64(heading + bend) }
  expect pose.covers().min() == 0
}
