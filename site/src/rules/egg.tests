const cold_night = Climate { air: 10 * celsius, mother: 38 * celsius }

fn kept(hours: Int, cover: Cover) -> Egg {
  var egg = Egg(0)
  for now in 0..hours * hour { egg.pass_minute(cover, cold_night, now) }
  egg
}

expect surroundings(25, cold_night) == 17 * celsius
expect warmed(22 * celsius, 0, cold_night) == 21_900

test "an egg settles at the warmth that its cover gives it" {
  expect calendar.whole_degrees(kept(14, 100).warmth) == 38
  expect calendar.whole_degrees(kept(14, 50).warmth) == 24
}

test "a covered egg hatches in about 55 hours, which is 760 degree-hours at 14 degrees" {
  expect kept(54, 100).is_waiting() and kept(54, 100).percent_grown() == 97
  expect kept(56, 100).fate is :hatched(_)
}

test "a bare egg outlasts eight cold hours, but not twelve" {
  expect kept(8, 0).is_waiting()
  expect kept(12, 0).fate is :lost(_, :chilled)
}

test "a chilled egg recovers under her feathers" {
  var egg = kept(8, 0)
  expect egg.chill > 0
  for now in 0..24 * hour { egg.pass_minute(100, cold_night, now) }
  expect egg.chill == 0 and egg.is_waiting()
}

test "it takes two careless steps to lose an egg" {
  var egg = Egg(0)
  egg.tread_on(5)
  expect egg.is_cracked and egg.is_waiting()
  egg.tread_on(9)
  expect egg.fate == :lost(9, :trampled)
}

test "a chick grows only above 24°, and is harmed only below 18°" {
  for (warmth, growth, chill, condition) in [
    (24_001, 1, 0, Condition.growing),
    (24_000, 0, 0, :growing),
    (23_999, 0, 0, :resting),
    (18_000, 0, 0, :resting),
    (17_999, 0, 1, :chilling),
  ] {
    var egg = Egg { ..Egg(0), warmth }
    egg.pass_minute(0, Climate { air: warmth, mother: 38 * celsius }, 1)
    expect (egg.growth, egg.chill, egg.condition()) == (growth, chill, condition)
  }
}

test "the cold takes an egg after 60 degree-hours, which is ten hours at 12°" {
  var egg = Egg { ..Egg(0), warmth: 12 * celsius }
  for now in 1..=11 * hour {
    egg.pass_minute(0, Climate { ..cold_night, air: 12 * celsius }, now)
  }

  expect egg.fate == :lost(10 * hour, :chilled)
}

test "each warm minute undoes two degree-minutes of harm" {
  var egg = Egg { ..Egg(0), chill: 5 * celsius }
  egg.pass_minute(100, cold_night, 1)
  expect egg.chill == 3 * celsius
}
