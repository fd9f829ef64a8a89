import ./testing/seasons { standing_season }

// Notes that start together add up, and at more than 1 the sound distorts.
fn opening_volume(events: [Event]) -> F64 {
  notes_for(events).filter(note => note.delay == 0.0).sum(note => note.volume)
}

test "twelve eggs that freeze in the same minute sound no louder than one" {
  (_, events) = standing_season()
  expect events.size == 12
  expect opening_volume(events) == opening_volume([:lost(0)])
}

test "whatever happens together, each tune is heard, and no note is doubled" (events: [Event]) {
  notes = notes_for(events)
  expect events.all(event => tune(event).all(note => notes.count(other => other == note) == 1))
  expect notes.all(note => events.any(event => tune(event).has(note)))
}
