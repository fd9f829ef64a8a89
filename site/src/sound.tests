import test_tabs
import ./testing/seasons { standing_season }
import ./testing/tabs { start_season }

// Notes that start together add up, and at more than 1 the sound distorts.
fn opening_volume(events: [Event]) -> F64 {
  notes_for(events).filter(note => note.delay == 0.0).sum(note => note.volume)
}

test "twelve eggs that freeze in the same minute sound no louder than one" {
  (_, events) = standing_season()
  expect events.size == 12
  expect opening_volume(events) == opening_volume([:lost(0)])
}

test "whatever happens together, each tune is heard, and no note is doubled" (events: [Event]) {
  notes = notes_for(events)
  expect events.all(event => tune(event).all(note => notes.count(other => other == note) == 1))
  expect notes.all(note => events.any(event => tune(event).has(note)))
}

test "the sound can be turned off by its button or by M, and stays as it was left" with test_tabs {
  set_time_limit(120s)
  tab = start_season()
  tab.click("Sound")
  tab.press("space")
  expect tab.attribute("Sound", "aria-pressed") == "false"
  tab.reload()
  tab.click("Begin the season")
  expect tab.attribute("Sound", "aria-pressed") == "false"
  tab.press("m")
  expect tab.attribute("Sound", "aria-pressed") == "true"
}
