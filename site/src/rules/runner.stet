// How the mother runs, leaps, brakes and sits. Speeds are distances in a second.
import json { Json }
import ./balance { Balance, Curl, Spin, degree, keeps_spin, turns_against_tail }
import ./clutch { Clutch }
import ./feathers { Pose }
import ./plane { Point, along, bearing_of, move_toward, turn_between }
import ./promises
import ./ring

pub const ticks_per_second = 60
pub const tick_seconds = 1.0 / F64(ticks_per_second)

pub const sprint_speed = 310.0
pub const safe_speed = 120.0  // Any faster, and she can't place her feet between the eggs.
const hungry_speed = 220.0
const thicket_speed = 90.0
const tiptoe_speed = 62.0

const acceleration = 330.0
const coasting = 150.0
const braking = 560.0

// A tail that's held right out costs her this much of her top speed.
const curl_drag = 0.35

pub const leap_ticks = 34

pub type Turn = Int where -1 <= it <= 1

// What the player is asking of her.
pub data Controls {
  run: Bool = false,
  brake: Bool = false,
  leap: Bool = false,
  turn: Turn = 0,
  curl: Curl = 0,
}

// What's holding her back.
pub data Going { is_in_thicket: Bool = false, is_hungry: Bool = false }

pub type Stance = sitting | standing | leaping(ticks_left: Int)

pub type Runner {
  pub readonly place: Point,
  pub readonly speed: F64,
  pub readonly course: F64,  // The way she's moving, which trails her heading when she skids.
  pub readonly balance: Balance,
  pub readonly stance: Stance,
}

pub Runner is Json

pub fn Runner.new(place: Point, heading: Int, stance: Stance = :standing) -> Runner {
  Runner { place, speed: 0.0, course: F64(heading), balance: Balance(heading * degree), stance }
}

pub fn Runner.is_sitting(self) -> Bool { @stance is :sitting }
pub fn Runner.is_airborne(self) -> Bool { @stance is :leaping(_) }
pub fn Runner.is_on_mound(self) -> Bool { @place.length() <= ring.mound_radius }
pub fn Runner.is_in_center(self) -> Bool { @place.length() <= ring.center_radius }

pub fn Runner.heading(self) -> F64 { F64(@balance.heading) / F64(degree) }
pub fn Runner.velocity(self) -> Point { along(@course, @speed) }
pub fn Runner.beak(self) -> Point { @place + along(@heading(), 44.0) }

pub fn Runner.pose(self) -> Pose {
  tail_heading = F64(@balance.tail_heading()) / F64(degree)
  Pose { place: @place, heading: @heading(), tail_heading }
}

// How she'd sit if she kept her heading and her tail as they are. Until she's in the center, this
// takes her to be bound for its very middle.
pub fn Runner.landing_pose(self) -> Pose {
  Pose { ..@pose(), place: if @is_in_center() { @place } else { plane.origin } }
}

// Whether she's near the ring, on course for it, and too fast to step between the eggs.
pub fn Runner.is_rushing_the_nest(self) -> Bool {
  direction = along(@course, 1.0)
  (ahead, aside) = (-@place.dot(direction), @place.cross(direction).abs())
  @speed > safe_speed and 0.0 < ahead < 320.0 and aside < ring.mound_radius
}

// From 0 on the ground to 1 at the top of a leap.
pub fn Runner.height(self) -> F64 {
  :leaping(ticks_left) = @stance else return 0.0
  left = F64(ticks_left) / F64(leap_ticks)
  4.0 * left * (1.0 - left)
}

pub fn Runner.tick(edit self, controls: Controls, going: Going) {
  // In midair no key can add to her spin, and only her tail can turn her any other way.
  claim if old @is_airborne() {
    keeps_spin(old @balance, @balance) and turns_against_tail(old @balance, @balance)
  }

  // The pose that she sits down in is final.
  claim if old @is_sitting() { @balance == old @balance and identical(@place, old @place) }

  // She sits down nowhere but in the bare center.
  claim if @is_sitting() and not old @is_sitting() { @is_in_center() }

  match @stance {
    :sitting => if controls.run and not controls.brake { @stance = :standing }
    :standing => @stride(controls, going)
    :leaping(ticks_left) => @fly(controls, ticks_left)
  }
}

fn Runner.fly(edit self, controls: Controls, ticks_left: Int) {
  @balance.swing(controls.curl)
  @place += @velocity() * tick_seconds
  if ticks_left > 1 {
    @stance = :leaping(ticks_left - 1)
  } else {
    // Landing on the brakes digs her heels in.
    @stance = :standing
    if controls.brake { @speed *= 0.45 }
  }
}

fn Runner.stride(edit self, controls: Controls, going: Going) {
  @speed = @next_speed(controls, going)
  @balance.push_off(@turning_spin(controls.turn), 40)
  @balance.swing(controls.curl)
  @course += turn_between(@course, @heading()) * (if @speed < safe_speed { 0.5 } else { 0.16 })
  @place += @velocity() * tick_seconds

  if controls.brake and @speed == 0.0 and @is_in_center() {
    @balance.come_to_rest()
    @stance = :sitting
  } else if controls.leap {
    @stance = :leaping(leap_ticks)
  }
}

fn Runner.next_speed(self, controls: Controls, going: Going) -> F64 {
  if controls.brake { return move_toward(@speed, 0.0, braking * tick_seconds) }
  if going.is_in_thicket and @speed > thicket_speed {
    return move_toward(@speed, thicket_speed, 2.0 * braking * tick_seconds)
  }

  wanted = if controls.run { @top_speed(going) } else { 0.0 }
  move_toward(
    @speed,
    wanted,
    (if wanted > @speed { acceleration } else { coasting }) * tick_seconds,
  )
}

fn Runner.top_speed(self, going: Going) -> F64 {
  if @is_on_mound() { return tiptoe_speed }
  if going.is_in_thicket { return thicket_speed }
  curl = F64(@balance.curl.abs()) / F64(balance.full_curl)
  (if going.is_hungry { hungry_speed } else { sprint_speed }) * (1.0 - curl_drag * curl)
}

// The faster she runs, the wider she turns. Among the eggs there's no room to turn on the spot.
fn Runner.turning_spin(self, turn: Turn) -> Spin {
  degrees_per_second = if @is_on_mound() {
    100.0 * min(@speed / tiptoe_speed, 1.0)
  } else {
    200.0 - 105.0 * @speed / sprint_speed
  }

  spin = (degrees_per_second * F64(degree) * tick_seconds).to_int_clamped(0, balance.fastest_spin)
  turn * spin
}

// Moves her clear of something solid. She keeps only the speed that takes her along its edge.
pub fn Runner.push_back(edit self, push: Point) {
  claim @balance == old @balance and @stance == old @stance

  @place += push
  away = push.normalize_or_zero()
  sliding = @velocity() - away * min(@velocity().dot(away), 0.0)
  @speed = sliding.length()
  if @speed > 0.0 { @course = bearing_of(sliding) }
}

// The nearest waiting egg under her feet, if she's going too fast to miss it. The eggs of a pair
// lie so close that she can be on both.
pub fn Runner.careless_step(self, clutch: Clutch) -> ring.Slot? {
  claim if @is_airborne() or @speed <= safe_speed { result is none }
  claim if result is some(slot) {
    clutch.eggs[slot].is_waiting() and promises.stands_on(self, slot)
  }

  claim every other in 0..ring.laid {
    not clutch.eggs[other].is_waiting() or match result {
      some(slot) => not promises.is_nearer(self, other, slot)
      none => not (promises.stands_on(self, other) and @speed > safe_speed)
    }
  }

  if @stance is not :standing or @speed <= safe_speed { return none }
  var nearest: ring.Slot? = none, least_gap = 15.0
  for slot in 0..ring.laid {
    gap = plane.distance(@place, ring.place(slot))
    if clutch.eggs[slot].is_waiting() and gap < least_gap { (nearest, least_gap) = (slot, gap) }
  }

  nearest
}

pub fn Runner.stumble(edit self) {
  claim @balance == old @balance and @stance == old @stance

  @speed = tiptoe_speed
}
