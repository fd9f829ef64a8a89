// What an outlook means, and the proofs that it comes true.
import ./calendar { Minute, celsius, next_noon, season_length }
import ./egg { Climate, Cover, Egg }
import ./outlook { Outlook, as_shown, needs_cover }
import ./promises { season_after_tick }
import ./ring { Slot }
import ./runner { Controls }
import ./season { Belly, Season }

// The mother's warmth is written out again, as it is in promises.stet.
pub fn a_minute_on(one: Egg, cover: Cover, minute: Minute, belly: Belly) -> Egg {
  var later = one
  mother = if belly > 0 { 38 * celsius } else { 23 * celsius }
  later.pass_minute(cover, Climate { air: calendar.air(minute), mother }, minute)
  later
}

// An egg as it would be at `until`, under the same cover all the while, as her belly empties.
pub spec fn brooded(one: Egg, cover: Cover, now: Minute, belly: Belly, until: Minute) -> Egg {
  claim one.fate is :waiting or result == one
  claim one.fate is not :waiting or result.fate is :waiting | :hatched(_) | :lost(_, :chilled)

  if now >= until { return one }
  left = max(belly - 1, 0)
  brooded(a_minute_on(one, cover, now + 1, left), cover, now + 1, left, until)
}

pub spec fn outlook_of(one: Egg, cover: Cover, now: Minute, belly: Belly) -> Outlook? {
  if one.fate is not :waiting { return none }
  later = brooded(one, cover, now, belly, next_noon(now))
  if later.fate is :waiting and next_noon(now) == season_length {
    :too_late
  } else {
    outcome(later)
  }
}

// What has become of an egg, in the tags' words.
spec fn outcome(one: Egg) -> Outlook? {
  match one.fate {
    :hatched(_) => :hatches
    :lost(at, :chilled) => :freezes(at)
    :lost(_, :too_late) => :too_late
    :lost(_, :trampled | :stolen) => none
    :waiting => if one.is_frail() { :frail } else { :safe }
  }
}

// Whether a tick leaves her sitting with the cover that an egg's tag showed, and she doesn't eat.
// No thief can take the egg then, but the prover can't do the geometry that says so.
spec fn sits_as_shown(game: Season, next: Season, slot: Slot) -> Bool {
  next.mother.is_sitting()
    and next.covers()[slot] == game.mother.landing_pose().covers()[slot]
    and next.meals == game.meals
    and next.clutch.eggs[slot].fate is not :lost(_, :stolen)
}

// With any keys held, a minute of sitting leaves a tag as it was, down to the minute of a freezing,
// and it speaks of the same noon. Once that noon comes, or the egg stops waiting, it has met just
// what the tag said.
pub proof fn outlook_holds(game: Season, controls: Controls, slot: Slot) {
  spec next = season_after_tick(game, controls)
  spec one = next.clutch.eggs[slot]

  require game.has_begun and game.clutch.eggs[slot].fate is :waiting
  require sits_as_shown(game, next, slot)

  spec until = next_noon(game.now)
  claim next.has_begun and next.now == game.now + 1
  claim next.now == until or next_noon(next.now) == until
  claim as_shown(game)[slot]
    == if one.fate is :waiting and next.now < until { as_shown(next)[slot] } else { outcome(one) }

  spec was = game.clutch.eggs[slot]
  spec cover = next.covers()[slot]
  prove next.now == game.now + 1 and next.belly == max(game.belly - 1, 0)
  prove as_shown(game)[slot] == outlook_of(was, cover, game.now, game.belly)
  prove as_shown(next)[slot] == outlook_of(one, cover, next.now, next.belly)
  spec minute_on = a_minute_on(was, cover, next.now, next.belly)
  prove if minute_on.fate is :waiting and next.now == season_length {
    one.fate is :lost(_, :too_late)
  } else {
    one == minute_on
  }
}

// The dial never lets her down: no way of sitting freezes an egg that it leaves unmarked.
pub proof fn unmarked_eggs_survive(game: Season, slot: Slot) {
  claim needs_cover(game.clutch, game.now)[slot] or as_shown(game)[slot] is not some(:freezes(_))

  one = game.clutch.eggs[slot]
  if one.fate is :waiting {
    cover = game.mother.landing_pose().covers()[slot]
    bare_is_no_better(one, one, cover, game.now, game.belly, next_noon(game.now))
  }
}

proof fn bare_is_no_better(
  bare: Egg,
  covered: Egg,
  cover: Cover,
  now: Minute,
  belly: Belly,
  until: Minute,
) {
  require bare.fate is :waiting and covered.fate is :waiting
  require bare.warmth <= covered.warmth and bare.growth <= covered.growth
  require bare.chill >= covered.chill

  claim if brooded(covered, cover, now, belly, until).fate is :lost(_, _) {
    brooded(bare, 0, now, 0, until).fate is :lost(_, _)
  }

  if now >= until { return }
  left = max(belly - 1, 0)
  (colder, warmer) = (a_minute_on(bare, 0, now + 1, 0), a_minute_on(covered, cover, now + 1, left))
  prove colder.warmth <= warmer.warmth
  if colder.fate is :waiting and warmer.fate is :waiting {
    bare_is_no_better(colder, warmer, cover, now + 1, left, until)
  }
}
