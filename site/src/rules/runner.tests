import ./balance { full_curl }
import ./plane { point }

fn hold(edit runner: Runner, controls: Controls, seconds: F64, going: Going = Going {}) {
  for _ in 0..(seconds / tick_seconds).round().to_int_clamped() { runner.tick(controls, going) }
}

// She's at full speed, heading north along the line through the nest.
fn sprinting_at(y: F64) -> Runner { Runner { ..Runner(point(0.0, y), 0), speed: sprint_speed } }

test "she reaches a sprint within a second, and brakes from it in about 85 paces" {
  var runner = Runner(point(0.0, 1000.0), 0)
  hold(edit runner, Controls { run: true }, 1.0)
  expect runner.speed == sprint_speed
  before = runner.place
  hold(edit runner, Controls { brake: true }, 1.0)
  expect runner.speed == 0.0 and not runner.is_sitting()
  expect 80.0 < plane.distance(before, runner.place) < 90.0
}

test "hunger, thickets and a tail that's held out all slow her" {
  var hungry = sprinting_at(3000.0), tangled = sprinting_at(3000.0), curled = sprinting_at(3000.0)
  hold(edit hungry, Controls { run: true }, 2.0, going: Going { is_hungry: true })
  hold(edit tangled, Controls { run: true }, 2.0, going: Going { is_in_thicket: true })
  hold(edit curled, Controls { run: true, curl: full_curl }, 2.0)
  expect hungry.speed == 220.0 and tangled.speed == 90.0 and curled.speed.is_near(201.5, 0.01)
}

test "at a sprint, her tail turns her faster than her feet can" {
  var by_feet = sprinting_at(3000.0), by_tail = sprinting_at(3000.0)
  hold(edit by_feet, Controls { run: true, turn: 1 }, 0.2)
  hold(edit by_tail, Controls { run: true, curl: full_curl }, 0.2)
  expect 0.0 < by_feet.heading() * 1.5 < by_tail.heading()
}

test "in midair she twists without changing course, and her feet do nothing" (
  turn: Turn,
  run: Bool,
) {
  var runner = sprinting_at(3000.0)
  runner.tick(Controls { run: true, leap: true }, Going {})
  hold(edit runner, Controls { run, turn, curl: -full_curl }, 0.5)
  expect runner.is_airborne() and runner.heading() == -36.0
  expect runner.place.x == 0.0 and runner.speed == sprint_speed
}

test "among the eggs only her tail can turn her on the spot" {
  var runner = Runner(plane.origin, 0)
  hold(edit runner, Controls { turn: 1 }, 1.0)
  expect runner.heading() == 0.0
  hold(edit runner, Controls { curl: full_curl / 2 }, 1.0)
  expect runner.heading() == 18.0
}

test "she sits with a turn still borrowed, and pays it back when she gets up" {
  var runner = Runner(plane.origin, 0)
  hold(edit runner, Controls { curl: full_curl }, 1.0)
  hold(edit runner, Controls { brake: true, curl: full_curl }, 0.1)
  hold(edit runner, Controls {}, 1.0)
  expect runner.is_sitting() and runner.heading() == 36.0
  runner.tick(Controls { run: true }, Going {})
  hold(edit runner, Controls {}, 1.0)
  expect not runner.is_sitting() and runner.heading() == 0.0
}

test "her pose has her own place, her heading and her tail's" {
  var runner = Runner(point(3.0, -4.0), 90)
  hold(edit runner, Controls { curl: full_curl }, 1.0)
  expect runner.pose() == Pose { place: point(3.0, -4.0), heading: 126.0, tail_heading: 45.0 }
}

test "landing on the brakes takes off more than half her speed" {
  var braking = Runner { ..sprinting_at(3000.0), stance: :leaping(1) }
  var running = copy braking
  braking.tick(Controls { brake: true }, Going {})
  running.tick(Controls { run: true }, Going {})
  expect 0.0 < braking.speed < sprint_speed / 2.0 and running.speed == sprint_speed
}

type Bearing = Int where 0 <= it < 360

test "running off the nest never hurts an egg" (heading: Bearing) {
  var runner = Runner(plane.origin, heading, stance: :sitting)
  for _ in 0..120 {
    runner.tick(Controls { run: true }, Going {})
    expect runner.careless_step(Clutch()) is none
  }

  expect not runner.is_on_mound()
}

test "a sprint can end in a leap over the ring, if she lands on the brakes" {
  var runner = sprinting_at(195.0)
  runner.tick(Controls { run: true, leap: true }, Going {})
  for _ in 0..60 {
    runner.tick(Controls { brake: true }, Going {})
    expect runner.careless_step(Clutch()) is none
  }

  expect runner.is_sitting()
}

test "she slides along what she runs into" {
  var runner = Runner { ..Runner(point(0.0, 500.0), 45), speed: 100.0 }
  runner.push_back(point(0.0, 2.0))
  expect runner.place == point(0.0, 502.0)
  expect runner.course.is_near(90.0, 0.01) and runner.speed.is_near(70.71, 0.01)
}

test "only a fast run at the ring counts as rushing it" {
  expect sprinting_at(250.0).is_rushing_the_nest()
  expect not sprinting_at(-250.0).is_rushing_the_nest()
  expect not Runner { ..sprinting_at(250.0), speed: 100.0 }.is_rushing_the_nest()
  expect not Runner { ..sprinting_at(250.0), place: point(120.0, 250.0) }.is_rushing_the_nest()
}

test "the landing pose has her heading, and her own place once she's in the center" {
  expect Runner(point(0.0, 200.0), 40).landing_pose() == Runner(plane.origin, 40).pose()
  expect Runner(point(0.0, 20.0), 40).landing_pose().place == point(0.0, 20.0)
}
