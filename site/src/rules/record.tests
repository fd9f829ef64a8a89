import ./autopilot { play_season }
import ./runner { Controls }

expect verdict(0) == "An empty nest" and verdict(4) == "A hard season"
expect verdict(1) == "A hard season" and verdict(5) == "A fair brood"
expect verdict(8) == "A fair brood" and verdict(9) == "A fine brood"
expect verdict(11) == "A fine brood" and verdict(12) == "A perfect season"

test "a mother who sits facing north and never eats loses some to the cold, and some to the rains" {
  var game = Season(1)
  _ = game.tick(Controls { run: true })
  while not game.is_over() { _ = game.tick(Controls { brake: true }) }
  lines = entries(game)
  (amber, clay) = (lines[0], lines[2])

  // Amber is bare, and the third night falls to 9°. Clay is under a wing at a hungry 23°.
  expect (amber.name, amber.outcome, amber.cover, amber.coldest)
    == ("Amber", "Lost to the cold", 0, 10)
  expect (clay.name, clay.outcome, clay.cover, clay.coldest)
    == ("Clay", "Lost to the rains", 100, 23)
  expect clay.ended == calendar.season_length and amber.ended < 5 * calendar.day
  expect lines.all(line => not line.is_hatched and line.grown < 100)
}

test "in a mixed season, just the hatched eggs are marked as hatched" {
  set_time_limit(120s)
  game = play_season(1, :careless)
  hatched = game.clutch.eggs.map(one => one.fate is :hatched(_))
  expect hatched.has(true) and hatched.has(false)
  expect entries(game).map(line => line.is_hatched) == hatched
}
