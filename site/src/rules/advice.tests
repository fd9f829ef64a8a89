import ./plane
import ./runner { Controls, Runner }
import ./season { altered }
import ./thief { Thief }
import ../testing/autopilot { Autopilot, Skill }
import ../testing/seasons { bare_sand, idle_until, stand_with_trim, third_night_hint, time_on }

// The advice that's given over some days of play, without repeats.
fn advice_over(days: Int, skill: Skill) -> List<Advice> {
  var game = Season(1), pilot = Autopilot(skill), given = List<Advice>()
  while game.now < days * day {
    advice = advise(game)
    if not given.has(advice) { given.push(advice) }
    _ = game.tick(pilot.controls(game))
  }

  given
}

test "the first day's advice leads out to the food, and home again" {
  lessons: List<Advice> = [:get_up, :forage(1), :go_home, :find_center]
  expect advice_over(1, :thoughtful).filter(advice => lessons.has(advice)) == lessons
}

expect Advice.find_center.text()
  == "Tiptoe into the bare center. Facing a pair covers the most eggs."

test "a careless player is warned of the thief, and of an egg that's always left out" {
  given = advice_over(3, :careless)
  expect given.has(:eat_while_warm)
  expect given.any(advice => advice is :save_eggs(frost, :heading) and frost.first == 0)
  expect given.any(advice => advice is :chase_thief(_))
}

test "a sitter is told how many eggs she covers, and then when she has to eat" {
  var game = Season(1)
  _ = game.tick(Controls { run: true })
  expect advise(game) == :sit
  _ = game.tick(Controls { brake: true })
  expect advise(game).text() == "She’s covering 6 of 12 eggs. Time flies while she sits."
  for _ in 0..9 * hour { _ = game.tick(Controls {}) }
  expect advise(game) == :eat_now
  while not game.is_over() { _ = game.tick(Controls {}) }
  expect advise(game) == :rest
}

test "from noon, the first egg to freeze is named, ahead of her empty belly" {
  var game = idle_until(time_on(3, 11, minutes: 59))
  expect advise(game) == :eat_now
  _ = game.tick(Controls {})
  expect advise(game).is_urgent()
  expect advise(game).text() == third_night_hint
}

test "as she trims her tail, she's told to turn, then to eat, and then nothing of freezing" {
  var game = idle_until(time_on(5, 13))
  stand_with_trim(edit game, 0)
  expect advise(game).text() == "Ember would freeze at 03:16. Try another heading."
  stand_with_trim(edit game, 1)
  expect advise(game).text() == "Ember would freeze at 04:41. Go and eat."
  stand_with_trim(edit game, 2)
  expect advise(game) == :sit
}

test "a warning's gist leaves out its time, and nothing else" {
  frost = Frost { first: 4, at: 700, more: 1 }
  gist = Advice.save_eggs(frost, :meal).gist()
  expect Advice.save_eggs(Frost { ..frost, at: 701 }, :meal).gist() == gist
  expect Advice.save_eggs(Frost { ..frost, first: 5 }, :meal).gist() != gist
  expect Advice.save_eggs(Frost { ..frost, more: 2 }, :meal).gist() != gist
  expect Advice.save_eggs(frost, :heading).gist() != gist
  expect Advice.brood(6, 12).gist() != Advice.brood(7, 12).gist()
}

test "the earliest egg is named wherever it lies, and a tie goes to the first in the ring" {
  var outlooks: Outlooks = List.filled(laid, some(outlook.Outlook.safe))
  expect frost_in(outlooks) is none
  outlooks[0] = none
  outlooks[2] = :freezes(900)
  outlooks[5] = :freezes(700)
  outlooks[9] = :freezes(700)
  outlooks[11] = :freezes(800)
  expect frost_in(outlooks) == Frost { first: 5, at: 700, more: 3 }
}

test "the warning of frost lasts while she's in the center, and no longer" {
  var game = idle_until(time_on(3, 13))
  while game.mother.is_on_mound() {
    expect (advise(game) is :save_eggs(_, _)) == game.mother.is_in_center()
    _ = game.tick(Controls { run: true })
  }
}

test "the warnings of her speed and of the thief outrank that of frost" {
  doomed = idle_until(time_on(4, 6))
  expect advise(doomed) is :save_eggs(_, _)
  expect advise(altered(doomed, thief: Thief(7))) == :chase_thief(7)

  // She leaps the ring, and sails over the center.
  var game = altered(doomed, land: bare_sand, mother: Runner(plane.point(0.0, 400.0), 0))
  while not game.mother.is_in_center() {
    _ = game.tick(Controls { run: true, leap: game.mother.place.length() < 130.0 })
  }

  expect advise(game) == :slow_down
}
