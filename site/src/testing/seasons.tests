// Seasons for tests to borrow, and ways to play them without a page. They're in scrub 1, unless
// they take a seed.
import ../rules/calendar { Minute, day, hour }
import ../rules/clutch
import ../rules/plane { along, origin, point }
import ../rules/ring
import ../rules/runner { Controls, Runner, ticks_per_second }
import ../rules/scrub { Scrub }
import ../rules/season { Belly, Event, Season, altered }
import ../rules/snapshot { Snapshot }
import ./autopilot { Autopilot, Skill }

// The minute at which the clock shows this time, on a day or in the night that follows it.
pub fn time_on(day_number: Int, hours: Int, minutes: Int = 0) -> Minute {
  (day_number - 1) * day + (hours - 6).floor_mod(24) * hour + minutes
}

// Returns all that happened meanwhile.
pub fn hold(edit game: Season, controls: Controls, ticks: Int) -> List<Event> {
  var events = List<Event>()
  for _ in 0..ticks { events.append(game.tick(controls)) }
  events
}

// She gets up if she has to, and sends her tail this many nudges to the right, in ten minutes.
pub fn stand_with_trim(edit game: Season, nudges: Int) {
  _ = game.tick(Controls { run: game.mother.is_sitting() })
  _ = hold(edit game, Controls { curl: 75 * nudges }, 39)
}

// She runs straight in along a bearing. Amber lies at 19°, and Basil at 41°.
pub fn charge(edit game: Season, bearing: Int = 19, from: Int = 400) -> List<Event> {
  game = altered(game, mother: Runner(along(F64(bearing), F64(from)), bearing + 180))
  hold(edit game, Controls { run: true }, 100)
}

// The sitting season. She gets up, sits again at once, facing north with a straight tail, and
// never eats.
pub fn idle_until(time: Minute) -> Season {
  var game = Season(1)
  _ = game.tick(Controls { run: true })
  while game.now < time { _ = game.tick(Controls { brake: true }) }
  game
}

// What the sitting season's tags, hint and snowflakes say of its third night, from noon on.
pub const third_night_tags =
  "freezes freezes safe safe frail safe safe freezes safe safe freezes freezes"

pub const third_night_hint = "Amber would freeze at 07:27, and 4 more by noon. Try another heading."
pub const third_night_marks = "Amber Basil Ember Haze Kit Loam"

pub const idle_captions: List<Text> = [
  "Night 1: covered 6 of 12", "Night 2: covered 6 of 12", "Night 3: covered 6 of 12",
  "Night 4: covered 6 of 7", "Night 5: covered 6 of 7", "Night 6: covered 6 of 6",
]

// She gets up, and only stands there. This gives the season at its end, and its last tick's events.
pub fn standing_season() -> (Season, List<Event>) {
  var game = Season(1), events = game.tick(Controls { run: true })
  while not game.is_over() { events = game.tick(Controls {}) }
  (game, events)
}

// She tramples every egg before the first night, so the record has no plans.
pub fn shortest_season() -> Season {
  var game = Season(1)
  _ = game.tick(Controls { run: true })
  while game.clutch.waiting_slots().first() is some(slot) {
    _ = charge(edit game, bearing: ring.bearing(slot).to_int_clamped(), from: 220)
  }

  expect game.plans.is_empty()
  game
}

// She runs north until the cliffs stop her, and stays there until the thief is at work.
pub fn with_thief_prying() -> Season {
  var game = Season(1)
  while game.thief?.errand != :prying(20) { _ = game.tick(Controls { run: game.now < 90 }) }
  game
}

// A careless player's season, up to the first tick at which `is_done`.
pub fn play_until(is_done: fn(Season) -> Bool) -> Season {
  var game = Season(1), pilot = Autopilot(:careless)
  while not is_done(game) {
    if game.is_over() { panic("the season ended first") }
    _ = game.tick(pilot.controls(game))
  }

  game
}

// The autopilot's season, at its end.
pub fn play_season(seed: Int, skill: Skill) -> Season {
  var game = Season(seed), pilot = Autopilot(skill)
  while not game.is_over() { _ = game.tick(pilot.controls(game)) }
  game
}

pub const bare_sand = Scrub { boulders: [], thickets: [] }

// It's the first morning, with nothing in her way and nothing to eat.
pub fn with_mother(mother: Runner) -> Season {
  altered(Season(1), land: bare_sand, mother: mother, prey: [], has_begun: true)
}

// She sits facing north, which wholly covers Clay. Every egg is unharmed, and at 33°.
pub fn brooding_at(now: Minute, belly: Belly, percent_grown: Int) -> Season {
  seated = with_mother(Runner(origin, 0, stance: :sitting))
  altered(seated, belly: belly, clutch: clutch.all_grown_to(percent_grown), now: now)
}

// It's the second morning, and she's standing far to the south.
pub fn unguarded(seed: Int) -> Season {
  altered(Season(seed), mother: Runner(point(0.0, 1100.0), 0), prey: [], now: day, has_begun: true)
}

// A season whose clock has waited too long to play out. The prey wander for a minute, and then
// take on the age and the turns that they'd gain in all the others at that rate.
pub fn after_waiting(seed: Int, minutes: Int) -> Season {
  var game = Season(seed)
  before = copy game.prey
  _ = hold(edit game, Controls {}, 60 * ticks_per_second)
  var aged = copy game.prey
  for i, was in before {
    edit one = aged[i]
    one.age = was.age + (one.age - was.age) * minutes
    one.heading = was.heading + (one.heading - was.heading) * F64(minutes)
  }

  altered(game, prey: aged)
}

// The text that the browser would keep of a season.
pub fn text_for(game: Season) -> Text { Snapshot { scrub_number: 1, season: game }.text() }

// The sitting season on Day 3 at 15:00, as it was kept by the game before there were plans.
pub const before_plans: Str = embed "before_plans.json"

// The text as it would have been before there were plans.
pub fn without_plans(text: Str) -> Text {
  (head, some(rest)) = text.cut_text(`"plans":`) else panic("it has no plans")
  "{head}\"now\":{rest.cut_text(`"now":`).1 else panic("it has no clock")}"
}
