// Steering in a leap. She has nothing to push against there, so a key that's pressed in midair
// swings her tail, and the turn is borrowed like any other.
import ./balance { Side, full_curl }
import ./runner { Controls, Turn }

pub type Steering {
  // The keys and buttons that were pressed in a leap, and are still down.
  keys: Map<Text, Side> = Map(),

  // A tap can be over before the next tick, and should still count.
  tapped: Set<Side> = Set(),

  // The side that they have the tail on, or 0 if they leave it to the other controls.
  pub readonly side: Turn = 0,
}

pub fn Steering.new() -> Steering { Steering {} }

// A steering key has gone down, and this isn't one of its repeats.
pub fn Steering.press(edit self, key: Str, side: Side, is_airborne: Bool) {
  if not is_airborne { return }
  @keys[key] = side
  @tapped.add(side)
}

pub fn Steering.release(edit self, key: Str) { _ = @keys.swap_remove(key) }

fn Steering.is_down(self, side: Side) -> Bool {
  @tapped.has(side) or @keys.any((_, other) => other == side)
}

// The controls for the next tick, given what all the keys and the pointer ask for.
pub fn Steering.steer(edit self, controls: Controls, is_airborne: Bool) -> Controls {
  turn = controls.turn
  if is_airborne and turn != 0 and @is_down(turn) {
    @side = turn
  } else if @side != 0 and (not @is_down(@side) or (is_airborne and @is_down(-@side))) {
    @side = 0
  }

  // Only a key that has the tail as she lands goes on counting, so no other takes it next time.
  kept = @side
  if not is_airborne { @keys.retain((_, side) => side == kept) }
  if @tapped.size > 0 { @tapped = Set() }
  if @side == 0 { controls } else { Controls { ..controls, curl: @side * full_curl } }
}
