import ./balance { full_curl }
import ./plane { point }
import ./runner { Controls, Going }
import ../testing/seasons { bare_sand }

test "restocking replaces just what has been eaten" {
  var rng = random.new(1), all = List<Prey>()
  restock(edit all, bare_sand, edit rng)
  expect all.size == 27
  all.retain(one => one.kind != :lizard)
  survivors = copy all
  restock(edit all, bare_sand, edit rng)
  expect all[..22] == survivors[..] and all.count(one => one.kind == :lizard) == 5
}

test "a dragonfly takes a leap, and a beetle can't be caught in one" {
  dragonfly = Prey { kind: :dragonfly, place: point(0.0, 456.0), heading: 0.0 }
  beetle = Prey { ..dragonfly, kind: :beetle }
  standing = Runner(point(0.0, 500.0), 0)
  leaping = Runner(point(0.0, 500.0), 0, stance: :leaping(10))
  expect dragonfly.is_caught_by(leaping) and not dragonfly.is_caught_by(standing)
  expect beetle.is_caught_by(standing) and not beetle.is_caught_by(leaping)
}

// She sprints north at a lizard that's a little to her right, and curls her tail once it darts.
fn catches_lizard(curl: balance.Curl) -> Bool {
  var hunter = Runner(point(700.0, 600.0), 0)
  var lizard = Prey { kind: :lizard, place: point(705.0, 100.0), heading: 0.0 }
  while distance(hunter.place, lizard.place) >= scare_distance {
    hunter.tick(Controls { run: true }, Going {})
  }

  for tick in 0..90 {
    lizard.tick(hunter, bare_sand)
    hunter.tick(Controls { run: true, curl: if tick < 8 { 0 } else { curl } }, Going {})
    if lizard.is_caught_by(hunter) { return true }
  }

  false
}

test "a lizard dodges a straight charge, but not a flick of the tail" {
  expect not catches_lizard(0)
  expect catches_lizard(full_curl)
}

test "nothing strays into the nest or out of the basin" {
  var rng = random.new(each(1, 2, 3)), all = List<Prey>()
  land = Scrub(edit rng)
  restock(edit all, land, edit rng)
  for _ in 0..3000 {
    for edit one in all { one.tick(Runner(plane.origin, 0), land) }
    expect all.all(one => 150.0 < one.place.length() < scrub.radius)
  }
}
