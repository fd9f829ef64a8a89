import test_tabs { becomes_true, css, wait }
import ./rules/runner { Controls }
import ./testing/playing { crack_basil, hold_key, stand_up }
import ./testing/readings { egg_label, text_of }
import ./testing/seasons { charge, hold, unguarded }
import ./testing/tabs { start_season }

fn headlines(events: [Event], game: Season) -> Text {
  bulletin(events.filter_map(event => item_for(event, game))).1
}

test "a trampled egg is announced as trampled" {
  var game = Season(1)
  _ = charge(edit game)
  events = charge(edit game)
  expect headlines(events, game) == "Amber was trampled."
}

test "a stolen egg is announced as stolen" {
  var game = unguarded(1)
  events = hold(edit game, Controls {}, 30 * 60)
  slot = game.clutch.eggs.find_where(one => one.fate is :lost(_, :stolen))
    else panic("the thief took nothing")
  expect headlines(events, game) == "The thief took {names[slot]}."
}

expect headlines([:hatched(2)], Season(1)) == "Clay has hatched!"

expect headlines([:hatched(2), :thief_fled, :hatched(3), :hatched(0)], Season(1))
  == "Clay, Dune and Amber have hatched! The thief has fled."

expect bulletin([Item { topic: :hatched }, Item { topic: :chilled }]).0 == :error

test "running back in over an egg cracks it, and the player is told which" with test_tabs {
  set_time_limit(120s)
  tab = start_season()
  crack_basil(tab)
  expect tab.has_text(css(".toast"), "She cracked Basil. One more careless step will break it.")
  expect egg_label(tab, "Basil").ends_with("cracked")
    and not egg_label(tab, "Amber").ends_with("cracked")
  expect text_of(tab, ".tally li") == "0 hatched | 12 waiting | 0 lost"
  wait(4500ms)
  expect text_of(tab, ".toast") == ""
}

test "the news of a clutch that freezes all at once doesn't bury the screen" with test_tabs {
  set_time_limit(10m)
  tab = start_season(frame_rate: 4)
  tab.resize(320, 320)
  stand_up(tab)
  wait(290s)
  expect becomes_true(10s, () => tab.texts(css(".tally li")).has("12 lost"))
  wait(500ms)
  expect 1 <= tab.texts(css(".toast")).size <= 3
}

// Each heading leaves other eggs bare, which freeze together or a moment apart.
test "the news names every egg that has just been lost, and keeps clear of her" with test_tabs {
  set_time_limit(10m)
  tab = start_season(frame_rate: 4)
  tab.resize(320, 320)
  stand_up(tab)
  hold_key(tab, each("x", "q", "e"), 250ms)
  tab.press("down")
  wait(70s)
  tab.resize(1000, 660)

  var quarter_seconds_lost = List.filled(12, 0)
  for _ in 0..40 {
    wait(250ms)
    shown = text_of(tab, ".toast")
    for slot, name in names {
      quarter_seconds_lost[slot] += tab.count(css(".egg[aria-label='{name}: lost']"))
      if quarter_seconds_lost[slot] == 0 { expect not shown.contains(name) }
      if 1 <= quarter_seconds_lost[slot] <= 12 { expect shown.contains(name) }
    }

    // Her beak reaches up to 230.
    if not shown.is_empty() {
      expect tab.bounding_boxes(css(".toast")).all(box => box.y + box.height < 230.0)
    }
  }

  expect quarter_seconds_lost.count(time => time > 0) >= 4
}
