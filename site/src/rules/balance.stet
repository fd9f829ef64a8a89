// How the mother's body and tail turn against each other.
//
// Angles are whole hundredths of a degree, clockwise from north, so that no turn is ever gained or
// lost by rounding.
import json { Json }

pub const degree = 100

// How hard each part is to turn. Her tail is nearly a match for the rest of her.
const body_inertia = 5
const tail_inertia = 4

// How far the tail is curled to her right, in notches. A notch turns her body by `tail_inertia` and
// her tail by `body_inertia` the other way, so a full curl bends her by 81 degrees.
pub const full_curl = 900
pub type Curl = Int where -full_curl <= it <= full_curl

const fastest_swing = 75  // Notches in a tick.

// How far the whole animal turns in a tick, apart from what her tail is doing.
pub const fastest_spin = 4 * degree
pub type Spin = Int where -fastest_spin <= it <= fastest_spin

pub type Balance { pub readonly heading: Int, pub readonly curl: Curl, pub readonly spin: Spin }

pub Balance is Json

pub fn Balance.new(heading: Int) -> Balance { Balance { heading, curl: 0, spin: 0 } }

// The heading that her tail lines up with. It equals her own when the tail is straight.
pub fn Balance.tail_heading(self) -> Int {
  // The claims about spin go by this, and so do the tests of cover.
  claim result == @heading - 81 * degree * @curl / full_curl

  @heading - @curl * (body_inertia + tail_inertia)
}

// The turn that she'll give back by straightening her tail.
pub fn Balance.borrowed(self) -> Int {
  claim result == 36 * degree * @curl / full_curl

  @curl * tail_inertia
}

// Her left is -1, and her right is 1.
pub type Side = Int where it == -1 or it == 1

// Where a nudge sends the tail, if it was being sent to `curl`.
pub fn nudged(curl: Curl, side: Side) -> Curl {
  // Each asks for 3 degrees more of borrowed turn, up to the 36 of a full curl.
  spec before = 36 * degree * curl / full_curl
  spec after = 36 * degree * result / full_curl
  claim side * after == min(side * before + 3 * degree, 36 * degree)

  (curl + side * 3 * degree / tail_inertia).clamp(-full_curl, full_curl)
}

// The angular momentum that shows in a tick's movement: how far each part turned, by its inertia.
pub spec fn momentum_between(before: Balance, after: Balance) -> Int {
  body_inertia * (after.heading - before.heading)
    + tail_inertia * (after.tail_heading() - before.tail_heading())
}

// Whether a tick's movement has just the momentum that she already had, and leaves it with her.
pub spec fn keeps_spin(before: Balance, after: Balance) -> Bool {
  after.spin == before.spin
    and momentum_between(before, after) == (body_inertia + tail_inertia) * before.spin
}

// Whether, on top of her spin, a curl of the tail turned it one way and her body the other.
pub spec fn turns_against_tail(before: Balance, after: Balance) -> Bool {
  body_turn = after.heading - before.heading - before.spin
  tail_turn = after.tail_heading() - before.tail_heading() - before.spin
  if after.curl > before.curl {
    body_turn > 0 and tail_turn < 0
  } else if after.curl < before.curl {
    body_turn < 0 and tail_turn > 0
  } else {
    body_turn == 0 and tail_turn == 0
  }
}

// A tick with nothing to push against, in which the tail swings toward `wanted`.
pub fn Balance.swing(edit self, wanted: Curl) {
  claim keeps_spin(old self, self)
  claim turns_against_tail(old self, self)

  // She's only ever ahead by what her present curl has lent her, so every turn is paid back.
  claim @heading - @borrowed() == old @heading - old @borrowed() + @spin

  // The tail does go where it's sent.
  claim if wanted == old @curl {
    @curl == wanted
  } else {
    (wanted - @curl).abs() < (wanted - old @curl).abs()
  }

  // Each tick closes a quarter of the gap, so that the swing eases to a stop.
  pace = min((wanted - @curl).abs().ceil_div(4), fastest_swing)
  notches = if wanted < @curl { -pace } else { pace }
  @curl += notches
  @heading += @spin + notches * tail_inertia
}

// Her feet bring her spin toward `wanted`. Nothing else can change it.
pub fn Balance.push_off(edit self, wanted: Spin, grip: u8) {
  claim @heading == old @heading and @curl == old @curl

  @spin += (wanted - @spin).clamp(-Int(grip), Int(grip))
}

// Sitting down stops her turning, but doesn't forgive what she has borrowed.
pub fn Balance.come_to_rest(edit self) {
  claim @heading == old @heading and @curl == old @curl and @spin == 0

  @spin = 0
}
