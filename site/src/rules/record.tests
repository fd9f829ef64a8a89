import ./runner { Controls }
import ./season { Event }
import ../testing/autopilot { Autopilot, Skill }
import ../testing/seasons { hold, idle_captions, idle_until, play_season, standing_season, time_on }

expect verdict(0) == "An empty nest" and verdict(4) == "A hard season"
expect verdict(1) == "A hard season" and verdict(5) == "A fair brood"
expect verdict(8) == "A fair brood" and verdict(9) == "A fine brood"
expect verdict(11) == "A fine brood" and verdict(12) == "A perfect season"

test "a mother who sits facing north and never eats loses some to the cold, and some to the rains" {
  lines = entries(idle_until(calendar.season_length))
  (amber, clay) = (lines[0], lines[2])

  // Amber is bare, and the third night falls to 9°. Clay is under a wing at a hungry 23°.
  expect (amber.name, amber.outcome, amber.cover, amber.coldest)
    == ("Amber", "Lost to the cold", 0, 10)
  expect (clay.name, clay.outcome, clay.cover, clay.coldest)
    == ("Clay", "Lost to the rains", 100, 23)
  expect clay.ended == calendar.season_length and amber.ended < 5 * calendar.day
  expect lines.all(line => not line.is_hatched and line.grown < 100)
}

test "in a mixed season, just the hatched eggs are marked as hatched" {
  set_time_limit(120s)
  game = play_season(1, :careless)
  hatched = game.clutch.eggs.map(one => one.fate is :hatched(_))
  expect hatched.has(true) and hatched.has(false)
  expect entries(game).map(line => line.is_hatched) == hatched
}

// All that someone who watched one egg would have written down.
data Watch { warmths: List<Int>, covers: List<Int> = [], news: List<Event> = [] }

// Plays a season, and reads every egg after each minute that it spends in the nest.
fn watch_season(edit game: Season, skill: Skill) -> List<Watch> {
  var pilot = Autopilot(skill)
  var watches = game.clutch.eggs.map(one => Watch { warmths: [one.warmth] })
  while not game.is_over() {
    (then, earlier) = (game.now, copy game.clutch.eggs)
    events = game.tick(pilot.controls(game))
    covers = game.covers()
    for slot, one in game.clutch.eggs {
      edit watch = watches[slot]
      watch.news.append(events.filter(event => event == :hatched(slot) or event == :lost(slot)))
      is_taken = one.fate is :lost(_, :trampled | :stolen)
      if game.now > then and earlier[slot].is_waiting() and not is_taken {
        watch.warmths.push(one.warmth)
        watch.covers.push(covers[slot])
      }
    }
  }

  watches
}

test "each egg's figures, chart and news are what a watcher of that egg saw" {
  set_time_limit(120s)
  var game = Season(2)
  watches = watch_season(edit game, each(Skill.careless, :thoughtful))
  for slot, line in entries(game) {
    (warmths, covers) = (watches[slot].warmths, watches[slot].covers)
    expect line.ended == covers.size
    expect F64(line.cover) == (F64(covers.sum()) / F64(covers.size)).round()
    expect F64(line.coldest) == (F64(warmths.min() else 0) / 1000.0).round()
    expect game.diaries[slot].hourly_warmth == warmths.chunks(60).map(hour => hour[0])
    expect watches[slot].news == [if line.is_hatched { :hatched(slot) } else { :lost(slot) }]

    // A chick needs 760 degree-hours. Each earlier pair has 7% more of a head start.
    degree_minutes = warmths[1..].sum(warmth => max(warmth - 24_000, 0)) / 1000
    expect line.grown == min(7 * (5 - slot / 2) + degree_minutes * 100 / (760 * 60), 100)
  }
}

// She plays a day, and gets up to shift her pose at some minutes of the night.
test "the returns are the trips off the mound that end with her sitting" (seed: u8, shifts: [u8]) {
  set_time_limit(120s)
  var game = Season(seed), pilot = Autopilot(:thoughtful), trail = ""
  while game.now < calendar.day {
    if game.mother.is_sitting() and shifts.any(at => game.now == 1000 + Int(at)) {
      _ = game.tick(Controls { run: true })
      _ = game.tick(Controls { brake: true })
    }

    _ = game.tick(pilot.controls(game))
    if game.mother.place.length() > 82.0 { trail.add("o") }
    if game.mother.is_sitting() and game.has_begun { trail.add("S") }
  }

  expect game.returns == trail.split_text("oS").list().size - 1
}

fn captions(game: Season) -> List<Text> { nights(game).map(night => night.caption) }

test "each night's caption counts the covered eggs out of those that still waited" {
  expect captions(idle_until(calendar.season_length)) == idle_captions
}

test "a mother who only stands loses every egg at once, and was up on all three nights" {
  (game, _) = standing_season()
  expect game.clutch.eggs.all(one => one.fate == :lost(time_on(4, 7, minutes: 27), :chilled))
  expect captions(game) == ["Night 1: she was up", "Night 2: she was up", "Night 3: she was up"]
}

test "a night's plan is of the minute that ends at 03:00, and of no other" {
  var game = idle_until(time_on(1, 2, minutes: 59))
  expect captions(game) == []
  var late_riser = copy game, late_sitter = copy game
  _ = late_riser.tick(Controls {})
  _ = hold(edit late_riser, Controls { run: true }, 8)
  expect captions(late_riser) == ["Night 1: covered 6 of 12"]

  _ = game.tick(Controls { run: true })
  _ = hold(edit game, Controls {}, 3)
  _ = hold(edit game, Controls { brake: true }, 5)
  expect captions(game) == ["Night 1: she was up"]

  _ = late_sitter.tick(Controls { run: true })
  _ = late_sitter.tick(Controls { brake: true })
  expect captions(late_sitter) == ["Night 1: covered 6 of 12"]
}

test "each plan has the cover that went into the eggs' diaries at 03:00, and their fates then" {
  set_time_limit(120s)
  var game = Season(2), pilot = Autopilot(each(Skill.careless, :thoughtful)), seen = 0
  while not game.is_over() {
    (then, totals) = (game.now, game.diaries.map(diary => diary.cover_total))
    _ = game.tick(pilot.controls(game))
    if game.now == then or calendar.time_of_day(game.now) != "03:00" { continue }
    seen += 1
    plan = nights(game).last()?.plan else panic("it has no plan")
    var covered = 0
    for slot, one in game.clutch.eggs {
      expect plan.fates[slot] == one.fate
      if not one.is_waiting() { continue }
      cover = game.diaries[slot].cover_total - totals[slot]
      expect plan.covers()[slot] == cover
      if cover >= 50 { covered += 1 }
    }

    expect captions(game).last()
      == "Night {seen}: covered {covered} of {game.clutch.tally().waiting}"
  }

  expect seen >= 4 and nights(game).size == seen
}
