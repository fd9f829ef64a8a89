// A monitor lizard, which creeps up on the nest while she's far away.
import json { Json }
import ./plane { Point, along, bearing_of, distance }
import ./ring { Slot }
import ./runner { tick_seconds }
import ./scrub { Scrub }

pub const raid_days: List<Int> = [2, 4, 5]

// It sets out once she's this far from the nest, and gives up once she's this near to it.
pub const tempting_distance = 450.0
const scare_distance = 150.0

const start_distance = 600.0
const creeping_speed = 50.0
const fleeing_speed = 260.0
pub const prying_ticks = 200

pub type Errand = creeping | prying(ticks: Int) | fleeing(has_egg: Bool)

pub type Thief {
  pub readonly place: Point,
  pub readonly heading: F64,
  pub readonly target: Slot,
  pub readonly errand: Errand = :creeping,
}
  // It can't pry at an egg from afar.
  claim @errand is not :prying(_) or distance(@place, ring.place(@target)) < 38.0

pub Thief is Json

// It comes from the side of the nest that its egg is on.
pub fn Thief.new(target: Slot) -> Thief {
  bearing = ring.bearing(target)
  Thief { place: along(bearing, start_distance), heading: bearing + 180.0, target }
}

pub fn Thief.is_a_threat(self) -> Bool { @errand is not :fleeing(_) }
pub fn Thief.is_gone(self) -> Bool { @place.length() > scrub.radius }

// Returns true at the moment that it takes its egg.
pub fn Thief.tick(edit self, mother: Point, is_egg_there: Bool, land: Scrub) -> Bool {
  // No egg is ever taken from under her nose.
  claim if result {
    is_egg_there and not (distance(old @place, mother) < scare_distance)
  }

  if @is_a_threat() and (distance(@place, mother) < scare_distance or not is_egg_there) {
    @errand = :fleeing(false)
  }

  match @errand {
    :creeping => @creep(land)
    :prying(ticks) if ticks < prying_ticks => @errand = :prying(ticks + 1)
    :prying(_) => {
      @errand = :fleeing(true)
      return true
    }
    :fleeing(_) => @walk(bearing_of(@place), fleeing_speed)
  }

  false
}

fn Thief.creep(edit self, land: Scrub) {
  proved require @errand is :creeping

  goal = ring.place(@target)
  @walk(bearing_of(goal - @place), creeping_speed)

  // A sidestep keeps it from sticking on a boulder that it meets head on.
  if land.push_on(@place, 12.0) is some(push) { @place += push + push.perpendicular() }
  if distance(@place, goal) < 38.0 { @errand = :prying(0) }
}

fn Thief.walk(edit self, bearing: F64, speed: F64) {
  proved require @errand is not :prying(_)

  @heading += plane.turn_between(@heading, bearing) * 0.2
  @place += along(bearing, speed * tick_seconds)
}
