import test_tabs { becomes_true, css, wait }
import ./playing { stand_up, start_season }
import ./rules/runner { Controls }
import ./rules/season { charge, hold, unguarded }

fn headlines(events: [Event], game: Season) -> List<Text> {
  events.filter_map(event => headline(event, game)).map(news => news.1)
}

test "a trampled egg is announced as trampled" {
  var game = Season(1)
  _ = charge(edit game)
  events = charge(edit game)
  expect headlines(events, game) == ["Amber was trampled."]
}

test "a stolen egg is announced as stolen" {
  var game = unguarded(1)
  events = hold(edit game, Controls {}, 30 * 60)
  slot = game.clutch.eggs.find_where(one => one.fate is :lost(_, :stolen))
    else panic("the thief took nothing")
  expect headlines(events, game) == ["The thief took {names[slot]}."]
}

expect headlines([:hatched(2)], Season(1)) == ["Clay has hatched!"]

test "the news of a clutch that freezes all at once doesn't bury the screen" with test_tabs {
  set_time_limit(10m)
  tab = start_season(frame_rate: 4)
  tab.resize(320, 320)
  stand_up(tab)
  wait(290s)
  expect becomes_true(10s, () => tab.texts(css(".tally li")).has("12 lost"))
  wait(500ms)
  expect 1 <= tab.texts(css(".toast")).size <= 3
}
