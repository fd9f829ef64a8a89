import ./balance
import ./plane { bearing_of, turn_between }

fn centered(heading: F64) -> Pose { Pose { place: plane.origin, heading, tail_heading: heading } }

// The first letter of each egg that's at least half covered.
fn covered_eggs(pose: Pose) -> Text {
  covers = pose.covers()
  var letters = ""
  for slot, name in ring.names {
    if covers[slot] >= 50 { letters.add(name.first_bytes(1)) }
  }

  letters
}

test "facing a pair of eggs leaves just that pair bare" {
  expect covered_eggs(centered(30.0)) == "CDEFGHIJKL"
  expect covered_eggs(centered(210.0)) == "ABCDEFIJKL"
}

test "facing the gap between two pairs covers far fewer" {
  expect covered_eggs(centered(0.0)) == "CDFGIJ"
}

test "a curled tail uncovers the eggs behind her" {
  expect covered_eggs(Pose { ..centered(30.0), tail_heading: -50.0 }) == "CDEFIJKL"
}

test "sitting off center loses the far tips of the eggs on the other side" {
  covers = Pose { ..centered(0.0), place: plane.point(20.0, 0.0) }.covers()
  expect covers[2] == 100 and covers[3] == 100
  expect 0 < covers[8] < 70 and 0 < covers[9] < 70
}

// Any way that she can sit, in tenths of a degree or of a pace. Her heading counts whole turns too.
data Seat {
  side: Int where 0 <= it < 3600,
  distance: Int where 0 <= it <= 220,
  heading: Int where -36_000 <= it <= 36_000,
  bend: Int where -810 <= it <= 810,
}

// If either of these grows, so must a Seat.
expect ring.center_radius == 22.0
expect balance.full_curl == 900

fn Seat.pose(self) -> Pose {
  place = along(F64(@side) / 10.0, F64(@distance) / 10.0)
  posed(place.x, place.y, F64(@heading) / 10.0, F64(@bend) / 10.0)
}

fn posed(x: F64, y: F64, heading: F64, bend: F64) -> Pose {
  Pose { place: plane.point(x, y), heading, tail_heading: heading + bend }
}

// Measures an egg on a fine grid, with other geometry than the real code's.
fn measured_cover(pose: Pose, slot: Slot) -> Int {
  outward = ring.place(slot).normalize_or_zero()
  fans = pose.fans()
  var inside = 0, covered = 0
  for row in -20..=20 {
    for column in -20..=20 {
      if row * row + column * column > 400 { continue }
      spot = ring.place(slot)
        + outward * (F64(row) * ring.egg_half_length / 20.0)
        + outward.perpendicular() * (F64(column) * ring.egg_half_width / 20.0)
      inside += 1
      if fans.any(fan => is_in_slice(fan, spot - fan.pivot)) { covered += 1 }
    }
  }

  covered * 100 / inside
}

fn is_in_slice(fan: Fan, offset: Point) -> Bool {
  offset.length() <= fan.reach
    and turn_between(fan.bearing, bearing_of(offset)).abs() <= fan.half_angle
}

fn check_against_grid(pose: Pose) {
  for slot, cover in pose.covers() { expect (cover - measured_cover(pose, slot)).abs() <= 10 }
}

test "an egg's cover is within a tenth of the area that's really under feathers" (seat: Seat) {
  check_against_grid(seat.pose())
}

test "that holds all round the rim of the center" {
  set_time_limit(120s)
  for side in 0..3600 by 100 {
    for heading in 0..3600 by 230 {
      check_against_grid(Seat { side, distance: 220, heading, bend: heading % 1621 - 810 }.pose())
    }
  }
}

// A search found these. With 50 spots on each egg, the first two were out by 12 and by 11. The last
// is the worst that it found with 100.
test "that holds in the worst poses that are known" {
  check_against_grid(posed(6.7, 14.8, 232.3, -28.9))
  check_against_grid(posed(-18.8, -0.8, 171.6, 26.4))
  check_against_grid(posed(0.4, 11.7, 66.4, 28.0))
}

// One egg is wholly bare, and no more are half covered than the ten that facing a pair gives.
fn check_leaves_eggs_out(pose: Pose) {
  covers = pose.covers()
  expect covers.min() == 0 and covers.count(cover => cover >= 50) <= 10
}

test "no pose covers every egg, or more eggs than facing a pair does" (seat: Seat) {
  check_leaves_eggs_out(seat.pose())
}

// The ring repeats every 60°, so these headings stand for all the others.
test "nor does any pose in a sweep of the whole center" {
  set_time_limit(120s)
  for distance in [0, 70, 140, 180, 220] {
    for side in 0..3600 by 150 {
      for heading in 0..600 by 30 {
        for bend in [-810, -400, -120, 0, 120, 400, 810] {
          check_leaves_eggs_out(Seat { side, distance, heading, bend }.pose())
        }
      }
    }
  }
}

test "nor does the pose that a search found to come nearest" {
  check_leaves_eggs_out(posed(-16.0, 10.6, 255.8, -12.2))
}

test "a sixth of a turn about the nest passes each egg's cover on to the next pair" (seat: Seat) {
  pose = seat.pose()
  place = along(F64(seat.side) / 10.0 + 60.0, F64(seat.distance) / 10.0)
  turned = Pose { place, heading: pose.heading + 60.0, tail_heading: pose.tail_heading + 60.0 }
  expect turned.covers()[2..] + turned.covers()[..2] == pose.covers()
}
