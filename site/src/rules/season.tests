import ./clutch { Tally }
import ./plane { along, point }
import ../testing/autopilot { Skill }
import ../testing/seasons { charge, hold, play_season, unguarded, with_mother }

// Only this module can set a season's fields, so testing/seasons.tests sets them through this.
pub fn altered(
  game: Season,
  land: Scrub? = none,
  mother: Runner? = none,
  belly: Belly? = none,
  prey: List<Prey>? = none,
  thief: Thief? = none,
  clutch: Clutch? = none,
  now: Minute? = none,
  has_begun: Bool? = none,
) -> Season {
  Season {
    ..game,
    land: land else game.land,
    mother: mother else game.mother,
    belly: belly else game.belly,
    prey: prey else game.prey,
    thief: if thief is none { game.thief } else { thief },
    clutch: clutch else game.clutch,
    now: now else game.now,
    has_begun: has_begun else game.has_begun,
  }
}

test "the clock waits until she gets up, and then runs four times as fast while she sits" {
  var season = Season(1)
  _ = hold(edit season, Controls {}, 100)
  expect season.now == 0
  _ = hold(edit season, Controls { run: true }, 1)
  _ = hold(edit season, Controls {}, 39)
  expect season.now == 10
  expect hold(edit season, Controls { brake: true }, 40) == [:sat]
  expect season.now == 50 and season.belly == 9 * hour - 50 and season.returns == 0
}

test "getting up to shift her pose isn't a return to the nest" {
  var season = Season(1)
  for _ in 0..5 {
    _ = season.tick(Controls { run: true })
    expect hold(edit season, Controls { brake: true }, 10) == [:sat]
  }

  expect season.returns == 0
}

test "the clock keeps its pace through a leap" {
  var season = with_mother(Runner(point(0.0, 500.0), 0))
  expect season.tick(Controls { leap: true }) == [:leaped]
  _ = hold(edit season, Controls {}, 31)
  expect season.mother.is_airborne() and season.now == 8
}

test "a turn that's borrowed in midair is paid back on the ground" {
  var season = with_mother(Runner(point(0.0, 500.0), 0))
  _ = season.tick(Controls { leap: true })
  expect hold(edit season, Controls { curl: balance.full_curl }, 34) == [:landed]
  expect season.mother.heading() == 36.0
  _ = hold(edit season, Controls {}, 34)
  expect season.mother.heading() == 0.0
}

test "her heading decides which eggs warm, and standing over them warms none" {
  var north_east = with_mother(Runner(plane.origin, 30, stance: :sitting))
  var south_west = with_mother(Runner(plane.origin, 210, stance: :sitting))
  var standing = with_mother(Runner(plane.origin, 30))
  _ = hold(edit north_east, Controls {}, hour)
  _ = hold(edit south_west, Controls {}, hour)
  _ = hold(edit standing, Controls {}, 4 * hour)
  bare = standing.clutch.eggs[0].warmth
  expect bare < 30 * celsius and standing.clutch.eggs.all(one => one.warmth == bare)
  expect north_east.clutch.eggs[0].warmth == bare
    and north_east.clutch.eggs[6].warmth > 33 * celsius
  expect south_west.clutch.eggs[6].warmth == bare
    and south_west.clutch.eggs[0].warmth > 33 * celsius
}

test "sprinting into the ring cracks an egg, and doing it again breaks it" {
  var season = with_mother(Runner(plane.origin, 0))
  expect charge(edit season) == [:cracked(0)]
  expect season.mother.speed < runner.safe_speed
  expect charge(edit season) == [:lost(0)]
  expect season.clutch.tally() == Tally { hatched: 0, waiting: 11, lost: 1 }
}

test "a sprint between the eggs of a pair cracks the nearer one" {
  var season = with_mother(Runner(plane.origin, 0))
  (bearing, slot) = each((28, 0), (32, 1))
  expect charge(edit season, bearing: bearing, from: each(400..406)) == [:cracked(slot)]
}

test "an egg isn't shielded by the empty place beside it" {
  var season = with_mother(Runner(plane.origin, 0))
  (gone, left) = each((0, 1), (1, 0))
  season.clutch.lose(gone, :stolen, 0)
  expect charge(edit season, bearing: 30) == [:cracked(left)]
}

test "walking in over a cracked egg does it no more harm" {
  var season = with_mother(Runner(plane.origin, 0))
  _ = charge(edit season)
  season.mother = Runner(along(19.0, ring.mound_radius), 199)
  expect hold(edit season, Controls { run: true }, 80).is_empty() and season.mother.is_in_center()
  expect season.clutch.eggs[0].is_cracked and season.clutch.tally().waiting == 12
}

test "a meal fills her belly, but no further than full" {
  var season = with_mother(Runner(point(0.0, 500.0), 0))
  seeds = Prey { kind: :seeds, place: point(0.0, 460.0), heading: 0.0 }
  season.prey = [seeds]
  expect season.tick(Controls {}) == [:ate(:seeds, seeds.place)]
  expect season.belly == 11 * hour and season.prey.is_empty() and season.meals == 1
  (season.prey, season.belly) = ([seeds], 21 * hour)
  _ = season.tick(Controls {})
  expect season.belly == 22 * hour
}

test "a boulder stops a run, but not a leap" {
  var season = with_mother(Runner(point(0.0, 1000.0), 0))
  season.land.boulders = [scrub.Patch { place: point(0.0, 600.0), radius: 30.0, variety: 0 }]
  _ = hold(edit season, Controls { run: true }, 90)
  var leaper = copy season
  _ = hold(edit season, Controls { run: true }, 60)
  expect season.mother.place.y.is_near(645.0, 0.1)
  expect leaper.tick(Controls { run: true, leap: true }) == [:leaped]
  expect hold(edit leaper, Controls { run: true }, 59) == [:landed]
  expect leaper.mother.place.y < 500.0
}

test "the thief takes one egg from the far side, if she stays away" {
  var season = unguarded(each(1..=8))
  expect hold(edit season, Controls {}, 10 * 60) == [:thief_came]
  events = hold(edit season, Controls {}, 20 * 60)
  expect events == [:lost(0)] or events == [:lost(11)]
  expect season.clutch.eggs.count(one => one.fate is :lost(_, :stolen)) == 1
  expect season.thief is none
}

test "the thief drops its errand when she comes home" {
  var season = unguarded(1)
  _ = hold(edit season, Controls {}, 12 * 60)
  season.mother = Runner(plane.origin, 0)
  expect hold(edit season, Controls {}, 10 * 60) == [:thief_fled]
  expect season.clutch.tally().waiting == 12
}

test "there's no thief on the first day" {
  var season = Season { ..unguarded(1), now: 0 }
  expect hold(edit season, Controls {}, 20 * 60).is_empty()
}

test "the thief comes once on each of the second, fourth and fifth days, and on no other" {
  visits = List.filled_by(6, index => {
    var season = Season { ..unguarded(1), now: index * day }
    hold(edit season, Controls {}, 40 * 60).count(event => event is :thief_came)
  })

  expect visits == [0, 1, 0, 1, 1, 0]
}

test "a thief that's already prying takes nothing once she's anywhere in the center" {
  var season = unguarded(1)
  while season.thief?.errand != :prying(thief.prying_ticks) { _ = season.tick(Controls {}) }
  season.mother = Runner(along(each(20.0, 110.0, 200.0, 290.0), ring.center_radius), 0)
  expect hold(edit season, Controls {}, 60) == [:thief_fled]
}

test "a mother who never eats hatches nothing, and the season still ends" {
  var season = with_mother(Runner(plane.origin, 30, stance: :sitting))
  events = hold(edit season, Controls {}, season_length)
  expect season.is_over() and season.clutch.tally() == Tally { hatched: 0, waiting: 0, lost: 12 }
  expect events.count(event => event is :lost(_)) == 12 and events.has(:rains_came)
  expect season.tick(Controls { run: true }).is_empty() and season.mother.is_sitting()
}

test "whatever the player does, she stays in the basin and every egg is counted" (
  seed: u8,
  moves: [Controls],
) {
  var season = Season(seed)
  for controls in moves[..min(moves.size, 12)] {
    _ = hold(edit season, controls, 30)
    tally = season.clutch.tally()
    expect tally.hatched + tally.waiting + tally.lost == 12
    expect season.mother.place.length() < scrub.radius
  }
}

fn hatched_in(seeds: [Int], skill: Skill) -> List<Int> {
  seeds.map(seed => play_season(seed, skill).clutch.tally().hatched)
}

test "choosing each night's heading can hatch the whole clutch" {
  set_time_limit(120s)
  hatched = hatched_in([1, 2, 3, 4], :thoughtful)
  expect hatched.max() == 12 and hatched.all(count => count >= 9)
}

test "coming home the same way each night loses at least a third of it" {
  set_time_limit(120s)
  expect hatched_in([1, 2, 3, 4], :careless).all(count => 3 <= count <= 8)
}
