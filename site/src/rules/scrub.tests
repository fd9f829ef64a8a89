import ./plane { point }

test "the nest has a clearing, and she can fit between any two things" (seed: u16) {
  var rng = random.new(seed)
  land = Scrub(edit rng)
  patches = land.boulders + land.thickets
  for i, patch in patches {
    expect clearing_radius <= patch.place.length() - patch.radius + 0.001
    expect patch.place.length() + patch.radius < radius - 40.0
    expect patches[..i].all(it => distance(it.place, patch.place) > it.radius + patch.radius + 40.0)
  }
}

test "a boulder and the cliffs push straight back" {
  boulder = Patch { place: point(300.0, 0.0), radius: 30.0, variety: 0 }
  land = Scrub { boulders: [boulder], thickets: [] }
  expect land.push_on(point(265.0, 0.0), 10.0) == point(-5.0, 0.0)
  expect land.push_on(point(255.0, 0.0), 10.0) is none
  expect land.push_on(point(0.0, 1145.0), 10.0) == point(0.0, -5.0)
}
