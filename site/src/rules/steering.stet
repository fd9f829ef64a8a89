// Steering in a leap. She has nothing to push against there, so a key that's pressed in midair
// swings her tail, and the turn is borrowed like any other.
import ./balance { Side, degree, full_curl }
import ./promises { season_after_tick }
import ./runner { Controls, Runner, Turn }
import ./season { Season }

pub type Steering {
  // The keys and buttons that were pressed in a leap, and are still down.
  keys: Map<Text, Side> = Map(),

  // A tap can be over before the next tick, and should still count.
  tapped: Set<Side> = Set(),

  // The side that they have the tail on, or 0 if they leave it to the other controls.
  pub readonly side: Turn = 0,
}

spec fn Steering.is_idle(self) -> Bool { @keys.size == 0 and @tapped.size == 0 and @side == 0 }

spec fn Steering.holds(self, side: Int) -> Bool {
  any _, other in @keys { other == side }
}

pub fn Steering.new() -> Steering {
  claim result.is_idle()

  Steering {}
}

// A steering key has gone down, and this isn't one of its repeats.
pub fn Steering.press(edit self, key: Str, side: Side, is_airborne: Bool) {
  claim if is_airborne { @keys.get(key) == side } else { identical(self, old self) }
  claim @side == old @side and keeps_other_keys(old self, self, key)

  if not is_airborne { return }
  @keys[key] = side
  @tapped.add(side)
}

pub fn Steering.release(edit self, key: Str) {
  claim not @keys.has(key) and keeps_other_keys(old self, self, key)
  claim @side == old @side and (@is_idle() or not old @is_idle())

  _ = @keys.swap_remove(key)
}

spec fn keeps_other_keys(before: Steering, after: Steering, key: Str) -> Bool {
  every other, side in before.keys { other == key or after.keys.get(other) == side }
}

fn Steering.is_down(self, side: Side) -> Bool {
  @tapped.has(side) or @keys.any((_, other) => other == side)
}

// The controls for the next tick, given what all the keys and the pointer ask for.
pub fn Steering.steer(edit self, controls: Controls, is_airborne: Bool) -> Controls {
  spec was = old self

  // Until a key is pressed in a leap, the controls are untouched. Even then it only sends the tail.
  claim if was.is_idle() { @is_idle() and result == controls }
  claim result
    == Controls { ..controls, curl: if @side == 0 { controls.curl } else { @side * full_curl } }

  // In midair it takes the tail, unless the other key cancels it. On the ground none takes it.
  claim if is_airborne and controls.turn != 0 and was.holds(controls.turn) {
    @side == controls.turn
  }

  claim if is_airborne and controls.turn == 0 and was.holds(1) and was.holds(-1) { @side == 0 }
  claim @side == 0 or @side == was.side or (is_airborne and @side == controls.turn)

  // It keeps the tail while it's held, unless the other is pressed in a leap too, and no longer.
  spec is_opposed = is_airborne and (was.holds(-was.side) or was.tapped.has(-was.side))
  claim if was.holds(was.side) and not is_opposed { @side == was.side and @holds(@side) }
  claim @tapped.size == 0 and (@side == 0 or was.holds(@side) or was.tapped.has(@side))

  turn = controls.turn
  if is_airborne and turn != 0 and @is_down(turn) {
    @side = turn
  } else if @side != 0 and (not @is_down(@side) or (is_airborne and @is_down(-@side))) {
    @side = 0
  }

  // Only a key that has the tail as she lands goes on counting, so no other takes it next time.
  kept = @side
  if not is_airborne { @keys.retain((_, other) => other == kept) }
  if @tapped.size > 0 { @tapped = Set() }
  if @side == 0 { controls } else { Controls { ..controls, curl: @side * full_curl } }
}

// With her tail sent right out, she turns that way by 3 degrees a tick until it has lent her 24.
// She never turns back, on landing or at any other time, unless a key or her spin is against it.
pub proof fn never_swings_back(game: Season, controls: Controls, side: Side) {
  spec before = game.mother.balance

  require not game.is_over() and controls.curl == side * full_curl
  require side * controls.turn >= 0 and side * before.spin >= 0

  spec has_room = not game.mother.is_sitting() and side * before.borrowed() <= 24 * degree
  claim if season_after_tick(game, controls) returns next {
    after = next.mother.balance
    side * after.spin >= 0
      and side * (after.heading - before.heading) >= (if has_room { 3 * degree } else { 0 })
  }
}

spec fn fly_together(one: Runner, other: Runner) -> Bool {
  one.stance == other.stance
    and identical(one.place, other.place)
    and identical(one.speed, other.speed)
    and identical(one.course, other.course)
}

// Two leaps that began alike keep together, whichever way she faces in each, whatever is pressed
// and whatever she catches. So they end in the same tick, and on the same spot.
pub proof fn lands_on_same_spot(one: Season, other: Season, controls: Controls, others: Controls) {
  require not one.is_over() and not other.is_over() and identical(one.land, other.land)
  require one.mother.is_airborne() and fly_together(one.mother, other.mother)

  claim if season_after_tick(one, controls) returns next
      and season_after_tick(other, others) returns other_next {
    next.mother.stance == other_next.mother.stance
  }

  claim if season_after_tick(one, controls) returns next
      and season_after_tick(other, others) returns other_next {
    identical(next.mother.place, other_next.mother.place)
  }

  claim if season_after_tick(one, controls) returns next
      and season_after_tick(other, others) returns other_next {
    not next.mother.is_airborne() or fly_together(next.mother, other_next.mother)
  }
}
