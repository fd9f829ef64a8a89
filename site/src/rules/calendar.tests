expect date(0) == "Day 1, 06:00"
expect date(18 * hour + 5) == "Night 1, 00:05"
expect date(day) == "Day 2, 06:00"
expect date(season_length) == "Night 6, 06:00"
expect whole_degrees(17_499) == 17 and whole_degrees(17_500) == 18

expect date(next_noon(0)) == "Day 1, 12:00" and date(next_noon(6 * hour - 1)) == "Day 1, 12:00"
expect date(next_noon(6 * hour)) == "Day 2, 12:00" and date(next_noon(day)) == "Day 2, 12:00"
expect next_noon(5 * day + 6 * hour) == season_length and next_noon(season_length) == season_length

test "each night falls to the low that was forecast that morning" {
  index = each(0..days)
  readings = List.filled_by(16 * hour, minute => air(index * day + 8 * hour + minute))
  expect readings.min() == low_tonight(index * day) * celsius
  expect readings.max() == 30 * celsius
}

test "the air never jumps from one minute to the next" {
  for now in 0..season_length { expect (air(now + 1) - air(now)).abs() < celsius / 10 }
}

test "it's light at noon and dark at midnight" {
  expect darkness(6 * hour) == 0.0
  expect darkness(18 * hour) == 1.0
}
