import ./balance { Curl }
import ./calendar { date, hour }
import ./ring { Slot }
import ./runner { Controls }
import ../testing/autopilot { Autopilot, Skill }
import ../testing/seasons {
  brooding_at, hold, idle_until, stand_with_trim, third_night_marks, time_on,
}

fn names_where(is_chosen: fn(Slot) -> Bool) -> Text {
  List
    .filled_by(laid, slot => slot)
    .filter(slot => is_chosen(slot))
    .map(slot => ring.names[slot])
    .join(" ")
}

// The eggs whose tags have this word.
fn saying(game: Season, word: Str) -> Text {
  shown = as_shown(game)
  names_where(slot => shown[slot] is some(outlook) and word_for(outlook) == word)
}

fn marked(game: Season) -> Text {
  marks = needs_cover(game.clutch, game.now)
  names_where(slot => marks[slot])
}

fn sit_until(edit game: Season, time: Minute) {
  while game.now < time and not game.is_over() {
    _ = game.tick(Controls { brake: true, curl: game.mother.balance.curl })
  }
}

test "at noon the outlook turns to the coming night, and just the eggs that it dooms are lost" {
  var game = idle_until(time_on(3, 11, minutes: 59))
  expect saying(game, "safe") == ring.names.join(" ") and marked(game) == ""
  sit_until(edit game, time_on(3, 12))
  expect saying(game, "freezes") == "Amber Basil Haze Kit Loam" and saying(game, "frail") == "Ember"
  expect saying(game, "safe") == "Clay Dune Fern Grit Iris Jasper"
  expect marked(game) == third_night_marks
  sit_until(edit game, time_on(4, 12))
  expect names_where(slot => not game.clutch.eggs[slot].is_waiting()) == "Amber Basil Haze Kit Loam"
  expect game.clutch.eggs[0].fate == :lost(time_on(4, 7, minutes: 27), :chilled)
}

test "two nudges of her tail turn Ember from freezing to frail" {
  seven = "Clay Dune Ember Fern Grit Iris Jasper"
  var game = idle_until(time_on(5, 13))
  for nudges in 0..=2 {
    stand_with_trim(edit game, nudges)
    expect saying(game, "freezes") == (if nudges < 2 { "Ember" } else { "" })
    expect marked(game) == seven
    expect game.mother.landing_pose().covers()[4] == [6, 24, 48][nudges]
  }

  expect game.mother.landing_pose().covers()[6] == 21 and saying(game, "frail") == "Ember Grit"
  expect saying(game, "safe") == "Clay Dune Fern Iris Jasper"

  // She sits at once, or at 17:00.
  _ = hold(edit game, Controls { curl: 150 }, each(0, 4 * (time_on(5, 17) - game.now)))
  sit_until(edit game, time_on(6, 12))
  expect names_where(slot => game.clutch.eggs[slot].is_waiting()) == seven
  expect names_where(slot => game.clutch.eggs[slot].is_frail()) == "Ember Grit"
}

test "an egg that's 90% grown hatches under a fed mother, and not once her belly empties" {
  var fed = brooding_at(time_on(3, 18), 20 * hour, 90)
  var hungry = brooding_at(time_on(3, 18), 2 * hour, 90)
  expect fed.covers()[2] == 100
  expect as_shown(fed)[2] == :hatches and as_shown(hungry)[2] == :safe
  expect if_fed(hungry)[2] == :hatches
  sit_until(edit fed, time_on(4, 12))
  sit_until(edit hungry, time_on(4, 12))
  expect fed.clutch.eggs[2].fate == :hatched(time_on(3, 0, minutes: 7))
  expect hungry.clutch.eggs[2].is_waiting() and hungry.clutch.eggs[2].percent_grown() == 95
}

test "from the last noon, an egg that would still be waiting is too late" {
  var game = idle_until(time_on(6, 11, minutes: 59))
  expect saying(game, "too late") == ""
  for time in [time_on(6, 12), time_on(6, 0), season_length - 1] {
    sit_until(edit game, time)
    expect saying(game, "too late") == "Clay Dune Fern Grit Iris Jasper" and marked(game) == ""
  }

  sit_until(edit game, season_length)
  expect as_shown(game).all(outlook => outlook is none)
}

// What does become of each waiting egg, as the season is played on until the clock next shows
// 12:00. There's none if she eats, as she does when prey strays under her beak.
fn outcomes(game: Season, controls: Controls) -> List<Outlook?>? {
  var later = copy game
  while not later.is_over() and (later.now == game.now or not date(later.now).ends_with("12:00")) {
    _ = later.tick(controls)
  }

  if later.meals > game.meals { return none }
  List.filled_by(laid, slot => {
    if not game.clutch.eggs[slot].is_waiting() { return none }
    one = later.clutch.eggs[slot]
    match one.fate {
      :hatched(_) => Outlook.hatches
      :lost(at, :chilled) => :freezes(at)
      :lost(_, :too_late) => :too_late
      :lost(_, _) => panic("it was trampled or stolen under her nose")
      :waiting => if one.chill >= 30 * 1000 * 60 { :frail } else { :safe }
    }
  })
}

test "all through a season, the tags and the marks tell what then happens if she sits or stands" {
  set_time_limit(120s)
  var game = Season(3), pilot = Autopilot(each(Skill.careless, :thoughtful)), words = Set<Text>()
  while not game.is_over() {
    _ = game.tick(pilot.controls(game))
    if not game.mother.is_sitting() or game.now % 89 != 0 { continue }
    expect outcomes(game, Controls {}) == as_shown(game)
    for outlook in as_shown(game) {
      if outlook is some(one) { words.add(word_for(one)) }
    }

    if game.now % 4 != 0 { continue }
    var standing = copy game
    _ = standing.tick(Controls { run: true })
    expect outcomes(standing, Controls {})?.map(outcome => outcome is some(:freezes(_)))
      == needs_cover(standing.clutch, standing.now)
  }

  expect words.has("hatches") and words.has("safe")
}

type Percent = Int where 0 <= it < 100

// Any more would carry her out of the center, where she can't sit.
type Steps = Int where 0 <= it <= 13

test "whenever and however she sits down, every egg meets what its tag said as she stood" (
  now: Minute,
  belly: Belly,
  grown: Percent,
  steps: Steps,
  turn: runner.Turn,
  curl: Curl,
  pause: u8,
) {
  set_time_limit(120s)
  var game = brooding_at(min(now, season_length - 1), belly, grown)
  _ = hold(edit game, Controls { run: true, turn, curl }, steps + 1)
  _ = hold(edit game, Controls { curl }, 40 + Int(pause))
  expect game.mother.is_in_center()
  expect outcomes(game, Controls { brake: true, curl }) == as_shown(game)
}
