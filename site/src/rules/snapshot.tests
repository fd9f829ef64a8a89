import ./calendar { season_length }
import ./record
import ./runner { Controls }
import ../testing/autopilot { Autopilot, Skill }
import ../testing/seasons {
  after_waiting, before_plans, charge, hold, idle_until, play_until, text_for, time_on,
  with_thief_prying, without_plans,
}

fn reloaded(number: Int, game: Season) -> Season {
  snapshot = Snapshot.read(Snapshot { scrub_number: number, season: game }.text())
    else panic("it was refused")
  expect snapshot.scrub_number == number
  snapshot.season
}

test "a whole season is allowed at every tick, and goes the same way however often it's reloaded" {
  set_time_limit(120s)
  (number, skill) = each((1, Skill.careless), (Int.max_value(), Skill.thoughtful))
  start = Season(number)
  var steady = copy start, broken = copy start, pilot = Autopilot(skill), ticks = 0
  while not steady.is_over() {
    controls = pilot.controls(steady)
    expect broken.tick(controls) == steady.tick(controls)
    expect not steady.has_begun or is_allowed(steady, start)
    ticks += 1
    if ticks % 211 == 0 { broken = reloaded(number, broken) }
  }

  expect json.encode(reloaded(number, broken)) == json.encode(steady)
}

test "whatever the player does, a reload changes nothing" (number: Int, moves: [(Controls, u8)]) {
  set_time_limit(120s)
  var steady = Season(number)
  _ = steady.tick(Controls { run: true })
  var broken = copy steady
  for (controls, ticks) in moves[..min(moves.size, 8)] {
    broken = reloaded(number, broken)
    expect hold(edit broken, controls, ticks) == hold(edit steady, controls, ticks)
    expect json.encode(broken) == json.encode(steady)
  }
}

// Plays a season out, and expects it to be allowed at every tick and to read back at the end.
fn check_played_out(number: Int, take game: Season) {
  start = Season(number)
  var pilot = Autopilot(:careless)
  while not game.is_over() {
    _ = game.tick(pilot.controls(game))
    expect not game.has_begun or is_allowed(game, start)
  }

  expect json.encode(reloaded(number, game)) == json.encode(game)
}

test "a whole season is allowed after the clock has waited for minutes, hours or a day" {
  set_time_limit(10m)
  var game = Season(1)
  _ = hold(edit game, Controls {}, each(8, 12, 60, 24 * 60) * 60 * runner.ticks_per_second)
  check_played_out(1, game)
}

test "no wait, in any scrub, costs a season" (number: Int, minutes: u32) {
  set_time_limit(120s)
  var game = after_waiting(number, minutes)
  _ = hold(edit game, Controls { run: true }, 300)
  expect json.encode(reloaded(number, game)) == json.encode(game)
}

test "a season is allowed while the thief steals an egg, and after she has trampled one" {
  set_time_limit(120s)
  start = Season(1)
  var robbed = with_thief_prying()
  while robbed.thief is not none {
    _ = robbed.tick(Controls {})
    expect is_allowed(robbed, start)
  }

  expect robbed.clutch.eggs.any(one => one.fate is :lost(_, :stolen))

  // She sprints to and fro, aiming at Amber.
  var game = copy start
  while not game.clutch.eggs.any(one => one.fate is :lost(_, :trampled)) {
    mother = game.mother
    turn = plane.turn_between(mother.heading(), plane.bearing_of(ring.place(0) - mother.place))
    is_turning = mother.place.length() > 150.0 and turn.abs() > 5.0
    _ = game.tick(
      if is_turning { Controls { brake: true, turn: 1 } } else { Controls { run: true } }
    )
    expect is_allowed(game, start) and not game.is_over()
  }
}

test "a season that hasn't begun isn't kept, and nor is part of one" (share: u8) {
  expect Snapshot.read(text_for(Season(1))) is none
  text = text_for(play_until(game => game.has_begun))
  expect Snapshot.read(text) is not none
  expect Snapshot.read(text.first_bytes(text.size * Int(share) / 256)) is none
}

// Puts `value` in place of the number or the word that follows the first `before`.
fn forged(text: Str, before: Str, value: Str) -> Text {
  (head, some(rest)) = text.cut_text(before) else panic("there's no {before}")
  length = rest.bytes.find_where(byte => byte is ',' | '}' | ']') else panic("it has no end")
  "{head}{before}{value}{rest[length..]}"
}

test "a season that play couldn't lead to is refused" {
  set_time_limit(120s)
  text = text_for(with_thief_prying())
  expect Snapshot.read(forged(text, `"stance":`, `{"leaping":34}`)) is not none
  for (before, value) in [
    (`"scrub_number":`, "2"),
    (`"radius":`, "1"),
    (`"mother":{"place":{"x":`, "1200"),
    (`"speed":`, "311"),
    (`"speed":`, `"NaN"`),
    (`"curl":`, "901"),
    (`"spin":`, "401"),
    (`"stance":`, `"sitting"`),
    (`"stance":`, `{"leaping":35}`),
    (`"stance":`, `{"leaping":0}`),
    (`"belly":`, "1320"),
    (`"kind":`, `"lizard"`),
    (`"age":`, "50000"),
    (`"fright":`, "87"),
    (`"target":`, "12"),
    (`"prying":`, "201"),
    (`"thief":{"place":{"x":`, "500"),
    (
      `"eggs":[{"warmth":`,
      `20000,"growth":0,"chill":0,"is_cracked":false,"fate":"waiting"},{"warmth":20000`,
    ),
    (`"warmth":`, "39000"),
    (`"warmth":`, "0"),
    (`"growth":`, "0"),
    (`"growth":`, "45000000"),
    (`"chill":`, "3600000"),
    (`"fate":`, `{"hatched":100}`),
    (`"fate":`, `{"lost":[100,"chilled"]}`),
    (`"fate":`, `{"lost":[100,"stolen"]}`),
    (`"fate":`, `{"lost":[8640,"too_late"]}`),
    (`"minutes":`, "5"),
    (`"cover_total":`, "-1"),
    (`"hourly_warmth":[`, "33000,33000"),
    (`"now":`, "8640"),
    (`"has_begun":`, "false"),
    (`"meals":`, "-1"),
    (`"returns":`, "-1"),
    (`"ticks_into_minute":`, "4"),
    (`"last_raid_day":`, "0"),
    (`"last_raid_day":`, "4"),
  ] {
    expect (before, value, Snapshot.read(forged(text, before, value)) is none)
      == (before, value, true)
  }

  // A generator of all zeros would never find a spot for the morning's prey.
  expect Snapshot.read(text.cut_text(`"rng":`).0 + `"rng":[0,0,0,0]}}`) is none
}

test "after a long wait, one creature's age or bearing that doesn't fit it is still refused" {
  var game = after_waiting(1, 60)
  _ = game.tick(Controls { run: true })
  text = text_for(game)
  expect Snapshot.read(text) is not none
  (head, some(rest)) = text.cut_text(`"beetle"`) else panic("it has no beetle")
  for (before, value) in [(`"age":`, "500"), (`"age":`, "300000"), (`"heading":`, "3000000")] {
    is_refused = Snapshot.read("{head}\"beetle\"{forged(rest, before, value)}") is none
    expect (before, value, is_refused) == (before, value, true)
  }
}

test "any figure that's far out of range is refused, and one that's only odd can still be played" {
  set_time_limit(120s)
  text = text_for(with_thief_prying())

  // Each name that has a number after it, with enough before it to tell the thief's from hers.
  var names = Set<Text>()
  for part in ["mother", "prey", "thief", "clutch", "diaries"] {
    rest = text.cut_text("\"{part}\":").1 else panic("there's no {part}")
    for at in 2..min(rest.size, 260) {
      if rest[at - 1] == ':' and rest[at] is '0'..='9' | '-' {
        names.add("\"{part}\":{rest[..at]}")
      }
    }
  }

  expect names.size > 30
  for name in names.keys() + [`"now":`, `"meals":`, `"returns":`, `"last_raid_day":`] {
    for value in ["9223372036854775807", "-9223372036854775808", "1e300", "null"] {
      expect (name, value, Snapshot.read(forged(text, name, value)) is none) == (name, value, true)
    }

    for value in ["-1", "0"] {
      var game = Snapshot.read(forged(text, name, value))?.season else continue
      _ = hold(edit game, Controls { run: true, leap: true, turn: 1 }, 40)
      expect record.entries(game).size == 12
    }
  }
}

test "the same controls give the very season that they gave before there were plans" {
  expect without_plans(text_for(idle_until(time_on(3, 15)))) == before_plans
}

test "a season from before there were plans carries on, and can be kept again at any hour" {
  set_time_limit(120s)
  var game = Snapshot.read(before_plans)?.season else panic("it was refused")
  expect game.plans.is_empty()
  while not game.is_over() {
    _ = hold(edit game, Controls {}, hour)
    game = reloaded(1, game)
  }

  steady = idle_until(season_length)
  expect game.plans == steady.plans[2..] and game.clutch == steady.clutch
}

test "plans that play couldn't lead to are refused" {
  text = text_for(idle_until(time_on(5, 12)))
  expect Snapshot.read(forged(text, `"pose":{"place":{"x":`, "21")) is not none
  (head, some(rest)) = text.cut_text(`"plans":`) else panic("it has no plans")
  for (before, value) in [
    (`"night":`, "0"),
    (`"night":`, "2"),
    (`"night":`, "9223372036854775807"),
    (`"pose":{"place":{"x":`, "23"),
    (`"heading":`, "1e300"),
    (`"heading":`, `"NaN"`),
    (`"tail_heading":`, "82"),
    (`"fates":[`, `{"hatched":100}`),
    (`"fates":[`, `"waiting","waiting"`),
    (`"fates":[{"lost":[`, "100"),
  ] {
    is_refused = Snapshot.read("{head}\"plans\":{forged(rest, before, value)}") is none
    expect (before, value, is_refused) == (before, value, true)
  }
}

test "an egg that's trampled just after 03:00 has struck was still waiting in that night's plan" {
  set_time_limit(120s)
  start = idle_until(time_on(1, 2))
  outcomes = List.filled_by(30, delay => {
    var game = copy start
    _ = charge(edit game, from: 330)
    _ = hold(edit game, Controls { brake: true }, 40 + delay)
    _ = charge(edit game, from: 330)
    (reloaded(1, game).plans[0].fates[0] is :waiting, game.clutch.eggs[0].fate)
  })

  expect outcomes.has((true, :lost(time_on(1, 3), :trampled)))
  expect outcomes.has((false, :lost(time_on(1, 2, minutes: 59), :trampled)))
}
