import ./autopilot { Autopilot }
import ./runner { Controls }

// The advice that's given over some days of play, without repeats.
fn advice_over(days: Int, skill: autopilot.Skill) -> List<Advice> {
  var game = Season(1), pilot = Autopilot(skill), given = List<Advice>()
  while game.now < days * day {
    advice = advise(game)
    if not given.has(advice) { given.push(advice) }
    _ = game.tick(pilot.controls(game))
  }

  given
}

test "the first day's advice leads out to the food, and home again" {
  lessons: List<Advice> = [:get_up, :forage(1), :go_home, :find_center]
  expect advice_over(1, :thoughtful).filter(advice => lessons.has(advice)) == lessons
}

expect Advice.find_center.text()
  == "Tiptoe into the bare center. Facing a pair covers the most eggs."

test "a careless player is warned of the thief, and of an egg that's always left out" {
  given = advice_over(3, :careless)
  expect given.has(:eat_while_warm) and given.has(:turn_to(0))
  expect given.any(advice => advice is :chase_thief(_))
}

test "a sitter is told how many eggs she covers, and then when she has to eat" {
  var game = Season(1)
  _ = game.tick(Controls { run: true })
  expect advise(game) == :sit
  _ = game.tick(Controls { brake: true })
  expect advise(game).text() == "She’s covering 6 of 12 eggs. Time flies while she sits."
  for _ in 0..9 * hour { _ = game.tick(Controls {}) }
  expect advise(game) == :eat_now
  while not game.is_over() { _ = game.tick(Controls {}) }
  expect advise(game) == :rest
}
