import ./calendar { celsius, hour }

const night = Climate { air: 10 * celsius, mother: 38 * celsius }

expect Clutch().tally() == Tally { hatched: 0, waiting: 12, lost: 0 }

test "neighbors with different cover come to different ends" {
  var clutch = Clutch()
  covers: Covers = [100, 0, 100, 50, 0, 0, 50, 50, 50, 50, 50, 100]
  for now in 0..48 * hour { clutch.pass_minute(covers, night, now) }
  expect clutch.eggs[0].fate is :hatched(_)
  expect clutch.eggs[1].fate is :lost(_, :chilled)
  expect clutch.tally() == Tally { hatched: 2, waiting: 7, lost: 3 }

  clutch.flood(48 * hour)
  expect clutch.tally() == Tally { hatched: 2, waiting: 0, lost: 10 }
  expect clutch.eggs[11].fate == :lost(48 * hour, :too_late)
}

test "an egg can be lost only once" {
  var clutch = Clutch()
  clutch.lose(3, :stolen, 10)
  clutch.tread_on(3, 20)
  clutch.tread_on(3, 30)
  expect clutch.eggs[3].fate == :lost(10, :stolen)
  expect clutch.tally() == Tally { hatched: 0, waiting: 11, lost: 1 }
}

pub fn all_grown_to(percent: Int) -> Clutch {
  Clutch { eggs: List.filled(laid, Egg(egg.full_growth * percent / 100)) }
}
