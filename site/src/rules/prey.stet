// What she eats, and how it tries not to be eaten.
import random { Rng }
import ./plane { Point, along, bearing_of, distance, move_toward, turn_between }
import ./runner { Runner, tick_seconds }
import ./scrub { Scrub }

// A meal keeps her fed for `hours`. Each morning the scrub has `count` of each kind, and the better
// ones keep further from the nest.
pub table Kind | label: Str    | hours: Int | count: Int | nearest: F64 | speed: F64 {
  seeds        | "Cycad seeds" | 2          | 9          | 260.0        | 0.0
  beetle       | "Beetle"      | 3          | 9          | 330.0        | 26.0
  dragonfly    | "Dragonfly"   | 6          | 4          | 420.0        | 44.0
  lizard       | "Lizard"      | 8          | 5          | 520.0        | 34.0
}

const bite_reach = 30.0
const scare_distance = 150.0
const dart_speed = 215.0
const dart_ticks = 36
const rest_ticks = 50
pub const fright_ticks = dart_ticks + rest_ticks

// A creature weaves from side to side as it ages, and after seven weaves it begins again.
const wander_ticks = 1000

// Each starts out at a different age within that cycle, so that they don't wander in step.
pub const age_spread = wander_ticks

// How many degrees one turns in a tick, away from the clearing or from a boulder or the cliffs.
const clearing_turn = 4.0
const obstacle_turn = 6.0

// It can do both in the same tick. Weaving takes the place of the first, and is gentler.
pub const sharpest_turn = clearing_turn + obstacle_turn

// `fright` counts down through a lizard's dart, and then through the rest that it needs afterward.
pub data Prey { kind: Kind, place: Point, heading: F64, age: Int = 0, fright: Int = 0 }

// Brings every kind back up to its count.
pub fn restock(edit all: List<Prey>, land: Scrub, edit rng: Rng) {
  for kind in Kind.all {
    for _ in all.count(one => one.kind == kind)..kind.count {
      place = land.open_spot(edit rng, kind.nearest, kind.nearest + 480.0)
      all.push(Prey { kind, place, heading: F64(rng.below(360)), age: rng.below(age_spread) })
    }
  }
}

pub fn Prey.is_darting(self) -> Bool { @fright > rest_ticks }

// A dragonfly can be reached only from a leap, and everything else only from the ground.
pub fn Prey.is_caught_by(self, hunter: Runner) -> Bool {
  is_at_her_height = (@kind == :dragonfly) == hunter.is_airborne()
  gap = min(distance(@place, hunter.beak()), distance(@place, hunter.place))
  is_at_her_height and gap < bite_reach
}

pub fn Prey.tick(edit self, hunter: Runner, land: Scrub) {
  if @kind == :seeds { return }
  @age += 1
  @fright = max(@fright - 1, 0)
  if @kind == :lizard and @fright == 0 and distance(@place, hunter.place) < scare_distance {
    @dodge(hunter)
  }

  if not @is_darting() { @wander() }
  @place += along(@heading, @pace() * tick_seconds)
  if land.push_on(@place, 12.0) is some(push) {
    @place += push
    @turn_toward(bearing_of(push), obstacle_turn)
  }
}

fn Prey.pace(self) -> F64 {
  if @is_darting() { dart_speed } else if @fright > 0 { 0.0 } else { @kind.speed }
}

// A lizard slips off to one side of her path, further than her feet alone can follow.
fn Prey.dodge(edit self, hunter: Runner) {
  away = bearing_of(@place - hunter.place)
  @heading = away + (if turn_between(hunter.heading(), away) < 0.0 { -48.0 } else { 48.0 })
  @fright = fright_ticks
}

// Nothing wanders into the clearing, so no meal comes to the nest by itself.
fn Prey.wander(edit self) {
  if @place.length() < @kind.nearest {
    @turn_toward(bearing_of(@place), clearing_turn)
  } else {
    @heading += (F64(@age % wander_ticks) * 0.044).sin() * 1.6 + 0.25
  }
}

fn Prey.turn_toward(edit self, bearing: F64, step: F64) {
  @heading = move_toward(@heading, @heading + turn_between(@heading, bearing), step)
}
