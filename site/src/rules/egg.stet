// One egg: how it warms, grows, and comes to hatch or be lost.
import json { Json }
import ./calendar { Minute, Warmth, celsius, hour }

// How much of an egg is under feathers, as a percentage.
pub type Cover = Int where 0 <= it <= 100

// The tags, the hint and the record all count an egg as covered from half way.
pub fn is_covered(cover: Cover) -> Bool { cover >= 50 }

// A chick grows by each degree above the first of these, and is harmed by each below the second.
pub const growing_warmth = 24 * celsius
pub const chilling_warmth = 18 * celsius

// Growth and chill are both degrees multiplied by minutes.
pub const full_growth = 760 * celsius * hour
pub const fatal_chill = 60 * celsius * hour
const recovery_per_minute = 2 * celsius

// Each minute, an egg goes one part in this many of the way to the warmth around it.
const inertia = 120

pub type Loss = chilled | trampled | stolen | too_late
pub type Fate = waiting | hatched(at: Minute) | lost(at: Minute, cause: Loss)

pub type Condition = growing | resting | chilling

// What every egg shares in a given minute.
pub data Climate { air: Warmth, mother: Warmth }

pub type Egg {
  pub readonly warmth: Warmth,
  pub readonly growth: Int where it >= 0,
  pub readonly chill: Int where it >= 0,
  pub readonly is_cracked: Bool,
  pub readonly fate: Fate,
}
  // No chick hatches before it's fully grown, and none is kept waiting afterward.
  claim (@fate is :hatched(_)) == (@growth >= full_growth)

  // The cold takes an egg when it has done enough harm, and not before.
  claim (@fate is :lost(_, :chilled)) == (@chill >= fatal_chill)

  // Once an egg has hatched or been lost, nothing changes it.
  claim every method { old @is_waiting() or self == old self }

pub Egg is Json

pub fn Egg.new(growth: Int) -> Egg {
  require 0 <= growth < full_growth

  Egg { warmth: 33 * celsius, growth, chill: 0, is_cracked: false, fate: :waiting }
}

pub fn Egg.is_waiting(self) -> Bool { @fate is :waiting }

// The minute at which it hatched or was lost, or `now` if it's still waiting.
pub fn Egg.waited_until(self, now: Minute) -> Minute {
  match @fate {
    :hatched(at) | :lost(at, _) => at
    :waiting => now
  }
}

pub fn Egg.condition(self) -> Condition {
  // The page colors an egg by this, so it has to change at the same two points as the chick does.
  claim (result == :growing) == (@warmth >= 24 * celsius)
  claim (result == :chilling) == (@warmth < 18 * celsius)

  if @warmth >= growing_warmth {
    :growing
  } else if @warmth >= chilling_warmth {
    :resting
  } else {
    :chilling
  }
}

// Another cold night could be the end of it.
pub fn Egg.is_frail(self) -> Bool { @is_waiting() and @chill >= fatal_chill / 2 }

pub fn Egg.percent_grown(self) -> Int {
  // It only reaches 100 when the chick hatches.
  claim (result == 100) == (@fate is :hatched(_))

  min(@growth * 100 / full_growth, 100)
}

// The covered part of an egg feels its mother, and the rest feels the air.
pub fn surroundings(cover: Cover, climate: Climate) -> Warmth {
  claim if cover == 0 { result == climate.air }
  claim if cover == 100 { result == max(climate.air, climate.mother) }

  climate.air + max(climate.mother - climate.air, 0) * cover / 100
}

pub fn warmed(warmth: Warmth, cover: Cover, climate: Climate) -> Warmth {
  // An egg is never cooked or frozen past what's around it.
  spec around = surroundings(cover, climate)
  claim min(warmth, around) <= result <= max(warmth, around)

  (warmth * (inertia - 1) + surroundings(cover, climate) + inertia / 2) / inertia
}

// More cover never leaves an egg colder, and a tenth more is felt whenever the air is cool.
pub proof fn more_cover_is_warmer(warmth: Warmth, less: Cover, more: Cover, climate: Climate) {
  require less <= more

  claim warmed(warmth, less, climate) <= warmed(warmth, more, climate)
  claim if more - less >= 10 and climate.mother - climate.air >= 2 * celsius {
    warmed(warmth, less, climate) < warmed(warmth, more, climate)
  }
}

// Whether `after` is `before` a minute later.
pub spec fn follows_cover(
  before: Egg,
  after: Egg,
  cover: Cover,
  climate: Climate,
  now: Minute,
) -> Bool {
  if before.is_waiting() {
    after.warmth == warmed(before.warmth, cover, climate)
      and after.is_cracked == before.is_cracked
      and (after.is_waiting() or after.fate == :hatched(now) or after.fate == :lost(now, :chilled))
      and after.growth == before.growth + max(after.warmth - growing_warmth, 0)
      and after.chill
        == if after.warmth >= growing_warmth {
          max(before.chill - recovery_per_minute, 0)
        } else {
          before.chill + max(chilling_warmth - after.warmth, 0)
        }
  } else {
    after == before
  }
}

pub fn Egg.pass_minute(edit self, cover: Cover, climate: Climate, now: Minute) {
  claim follows_cover(old self, self, cover, climate, now)
  claim @growth >= old @growth

  // An egg that's kept warm is never lost to the cold.
  claim if old @is_waiting() and @warmth >= chilling_warmth { @fate is not :lost(_, _) }

  if not @is_waiting() { return }
  @warmth = warmed(@warmth, cover, climate)
  if @warmth >= growing_warmth {
    @growth += @warmth - growing_warmth
    @chill = max(@chill - recovery_per_minute, 0)
    if @growth >= full_growth { @fate = :hatched(now) }
  } else if @warmth < chilling_warmth {
    @chill += chilling_warmth - @warmth
    if @chill >= fatal_chill { @fate = :lost(now, :chilled) }
  }
}

// The first careless foot cracks the shell, and the second breaks it.
pub fn Egg.tread_on(edit self, now: Minute) {
  claim if not old @is_waiting() { self == old self }
  claim if not old @is_cracked { @fate == old @fate }

  if not @is_waiting() { return }
  if @is_cracked { @fate = :lost(now, :trampled) } else { @is_cracked = true }
}

pub fn Egg.lose(edit self, cause: Loss, now: Minute) {
  proved require cause is :stolen | :too_late

  claim if old @is_waiting() { @fate == :lost(now, cause) } else { self == old self }

  if @is_waiting() { @fate = :lost(now, cause) }
}
