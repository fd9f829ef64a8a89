fn hold_tail(edit balance: Balance, wanted: Curl) {
  for _ in 0..40 { balance.swing(wanted) }
}

test "a full curl to the right lends her 36 degrees, and swings the tail 45 the other way" {
  var balance = Balance(90 * degree)
  hold_tail(edit balance, full_curl)
  expect balance.heading == 126 * degree
  expect balance.tail_heading() == 45 * degree
  expect balance.borrowed() == 36 * degree
}

test "most of the turn comes within a quarter of a second" {
  var balance = Balance(0)
  for _ in 0..15 { balance.swing(-full_curl) }
  expect balance.heading < -33 * degree
}

test "waving the tail about and straightening it leaves her facing as she was" (swings: [Curl]) {
  var balance = Balance(1234)
  for wanted in swings { balance.swing(wanted) }
  hold_tail(edit balance, 0)
  expect balance == Balance(1234)
}

test "a spin from her feet carries on under a swing" {
  var balance = Balance(0)
  balance.push_off(2 * degree, 50)
  expect balance.spin == 50
  hold_tail(edit balance, full_curl)
  expect balance.heading == 40 * 50 + 36 * degree
}
