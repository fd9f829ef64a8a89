// What every tick of a season has to do, which `Season.tick` is proved to. Most of these compare
// the season before a tick with the season after it.
//
// The numbers are README.md's, and are written out here rather than taken from the code that they
// judge. So a change to one has to be made in both places.
import ./season { Season }

pub spec fn has_an_egg_waiting(game: Season) -> Bool {
  any one in game.clutch.eggs { one.fate is :waiting }
}

// The clock starts when she first gets up, and never stalls or skips afterward. A tick is a minute
// if she's sitting, and otherwise a quarter of one, on the ground or in midair.
pub spec fn keeps_time(before: Season, after: Season) -> Bool {
  if after.mother.stance is not :sitting {
    after.has_begun and quarter_minutes(after) == quarter_minutes(before) + 1
  } else if before.has_begun {
    after.has_begun and after.now == before.now + 1
  } else {
    not after.has_begun and quarter_minutes(after) == quarter_minutes(before)
  }
}

spec fn quarter_minutes(game: Season) -> Int { 4 * game.now + game.ticks_into_minute }

// Her belly empties as the clock runs. Only a meal adds to it, and it holds 22 hours.
pub spec fn feeds_only_by_meals(before: Season, after: Season) -> Bool {
  minutes = after.now - before.now
  if after.meals == before.meals {
    after.belly == max(before.belly - minutes, 0)
  } else {
    after.meals == before.meals + 1
      and min(before.belly + 1, 22 * 60) <= after.belly + minutes <= 22 * 60
  }
}
