// A player for tests, which plays whole seasons with the same controls that a person has.
import ../rules/calendar { day, hour }
import ../rules/plane { Point, along, bearing_of, distance, turn_between }
import ../rules/runner { Controls, Runner }
import ../rules/season { Season }
import ../rules/thief { Thief }

type Plan = brooding | foraging | lining_up(heading: F64) | docking(heading: F64)

// A careless player always comes home on the same heading. A thoughtful one chooses each day.
pub type Skill = careless | thoughtful

pub type Autopilot { plan: Plan, skill: Skill }

pub fn Autopilot.new(skill: Skill) -> Autopilot { Autopilot { plan: :foraging, skill } }

pub fn Autopilot.controls(edit self, game: Season) -> Controls {
  @plan = @next_plan(game)
  match @plan {
    :brooding => Controls {}
    :foraging if game.thief is some(thief) and is_pressing(thief) => travel(game, thief.place)
    :foraging => forage(game)
    :lining_up(heading) => travel(game, gate(heading))
    :docking(_) => dock(game.mother)
  }
}

fn is_pressing(thief: Thief) -> Bool { thief.is_a_threat() and thief.place.length() < 330.0 }

fn gate(heading: F64) -> Point { along(heading + 180.0, 170.0) }

fn Autopilot.next_plan(self, game: Season) -> Plan {
  since_sunrise = game.now % day
  match @plan {
    :brooding if 4 * hour < since_sunrise < 7 * hour => :foraging
    :foraging if game.belly > 21 * hour or since_sunrise > 10 * hour =>
      :lining_up(if @skill == :careless { 0.0 } else { best_heading(game) })
    :lining_up(heading) if distance(game.mother.place, gate(heading)) < 22.0 => :docking(heading)
    :docking(_) if game.mother.is_sitting() => :brooding
    else => @plan
  }
}

// She faces the pair that can best spare her feathers for a night.
fn best_heading(game: Season) -> F64 {
  need = List.filled_by(6, pair => {
    waiting = game.clutch.eggs[2 * pair..2 * pair + 2].filter(one => one.is_waiting())
    waiting.sum(one => 110 - one.percent_grown() + one.chill / 10_000)
  })

  30.0 + 60.0 * F64(need.find(need.min() else 0) else 0)
}

fn forage(game: Season) -> Controls {
  easy = game.prey.filter(one => one.kind != :lizard)
  target = easy.min_by(one => distance(one.place, game.mother.place)) else return Controls {}
  controls = travel(game, target.place)
  is_near = distance(target.place, game.mother.place) < 110.0
  is_lined_up = turn_needed(game.mother, target.place).abs() < 15.0
  Controls {
    ..controls,
    leap: controls.leap or (target.kind == :dragonfly and is_near and is_lined_up),
  }
}

fn turn_needed(mother: Runner, goal: Point) -> F64 {
  turn_between(mother.heading(), bearing_of(goal - mother.place))
}

fn key_for(turn: F64) -> runner.Turn {
  if turn > 6.0 { 1 } else if turn < -6.0 { -1 } else { 0 }
}

fn travel(game: Season, goal: Point) -> Controls {
  mother = game.mother
  turn = turn_needed(mother, goal)
  ahead = mother.place + along(mother.heading(), 50.0)
  is_blocked = game.land.has_thicket_at(ahead) or game.land.push_on(ahead, 15.0) is not none
  is_near_nest = mother.place.length() < 240.0 and mother.velocity().dot(mother.place) < 0.0
  is_too_fast = mother.speed > 95.0 and (is_near_nest or turn.abs() > 40.0)
  Controls {
    run: turn.abs() < 40.0 or mother.is_on_mound(),
    brake: is_too_fast,
    leap: is_blocked and turn.abs() < 20.0 and mother.speed > 30.0,
    turn: key_for(turn),
  }
}

fn dock(mother: Runner) -> Controls {
  if mother.place.length() < 12.0 { return Controls { brake: true } }
  turn = turn_needed(mother, plane.origin)
  is_lined_up = turn.abs() < 15.0 or mother.is_on_mound()
  Controls {
    run: is_lined_up,
    brake: mother.speed > 95.0 or not is_lined_up,
    turn: if mother.is_in_center() { 0 } else { key_for(turn) },
  }
}
