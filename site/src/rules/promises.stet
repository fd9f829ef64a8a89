// What every tick of a season has to do, which `Season.tick` is proved to. Most of these compare
// the season before a tick with the season after it.
//
// The numbers are README.md's, and are written out here rather than taken from the code that they
// judge. So a change to one has to be made in both places.
import ./balance { Balance, Curl, degree, full_curl }
import ./calendar { Warmth, celsius }
import ./egg { Climate, Cover, Egg, warmed }
import ./night { Plan }
import ./plane { distance }
import ./ring { Slot, laid }
import ./runner { Controls, Going, Runner, Turn }
import ./season { Season }

// A tick edits in place, so a proof that compares two outcomes takes each from a copy.
pub fn season_after_tick(game: Season, controls: Controls) -> Season {
  var later = game
  _ = later.tick(controls)
  later
}

fn runner_after_tick(mother: Runner, controls: Controls, going: Going) -> Runner {
  var later = mother
  later.tick(controls, going)
  later
}

pub spec fn has_an_egg_waiting(game: Season) -> Bool {
  any one in game.clutch.eggs { one.fate is :waiting }
}

// Unless she's sitting, the tail goes toward where it's sent and never past it. Each tick closes a
// quarter of the gap or more, up to a twelfth of a full curl.
pub spec fn tail_obeys(before: Runner, after: Runner, wanted: Curl) -> Bool {
  (from, to) = (before.balance.curl, after.balance.curl)
  (gap, swing) = ((wanted - from).abs(), (to - from).abs())
  if before.stance is :sitting {
    after.balance == before.balance
  } else {
    min(from, wanted) <= to <= max(from, wanted) and (4 * swing >= gap or 12 * swing >= full_curl)
  }
}

// The way she'd face with her tail straight. A full curl lends her 36 degrees.
spec fn unborrowed_heading(balance: Balance) -> Int {
  balance.heading - 36 * degree * balance.curl / full_curl
}

// Every borrowed turn is paid back, since only her spin changes the way she'd face with a straight
// tail. On the ground her feet change that spin, but only by steering or by letting it die away.
// It's never more than 4 degrees in a tick, even the one in which she sits down.
pub spec fn keeps_no_borrowed_turn(before: Runner, after: Runner, steering: Turn) -> Bool {
  kept = unborrowed_heading(after.balance) - unborrowed_heading(before.balance)
  spin = before.balance.spin
  match before.stance {
    :sitting => kept == 0
    :leaping(_) => kept == spin
    :standing => (after.stance is :sitting or kept == after.balance.spin)
      and kept.abs() <= 4 * degree
      and (steering > 0 or kept <= 0 or kept < spin)
      and (steering < 0 or kept >= 0 or kept > spin)
  }
}

// Whatever keys are held, where she sends her tail makes no difference to the turn that she keeps,
// or to her spin if she stays up.
pub proof fn tail_earns_no_turn(mother: Runner, controls: Controls, going: Going, curl: Curl) {
  spec one = runner_after_tick(mother, controls, going)
  spec other = runner_after_tick(mother, Controls { ..controls, curl }, going)

  claim unborrowed_heading(one.balance) == unborrowed_heading(other.balance)
  claim one.is_sitting() or other.is_sitting() or one.balance.spin == other.balance.spin
}

// The clock starts when she first gets up, and never stalls or skips afterward. A tick is a minute
// if she's sitting, and otherwise a quarter of one, on the ground or in midair.
pub spec fn keeps_time(before: Season, after: Season) -> Bool {
  if after.mother.stance is not :sitting {
    after.has_begun and quarter_minutes(after) == quarter_minutes(before) + 1
  } else if before.has_begun {
    after.has_begun and after.now == before.now + 1
  } else {
    not after.has_begun and quarter_minutes(after) == quarter_minutes(before)
  }
}

spec fn quarter_minutes(game: Season) -> Int { 4 * game.now + game.ticks_into_minute }

// Her belly empties as the clock runs. Only a meal adds to it, and it holds 22 hours.
pub spec fn feeds_only_by_meals(before: Season, after: Season) -> Bool {
  minutes = after.now - before.now
  if after.meals == before.meals {
    after.belly == max(before.belly - minutes, 0)
  } else {
    after.meals == before.meals + 1
      and min(before.belly + 1, 22 * 60) <= after.belly + minutes <= 22 * 60
  }
}

spec fn actual_cover(game: Season, slot: Slot) -> Cover {
  if game.mother.stance is :sitting { game.mother.pose().covers()[slot] } else { 0 }
}

spec fn actual_climate(game: Season) -> Climate {
  Climate {
    air: calendar.air(game.now),
    mother: if game.belly > 0 { 38 * celsius } else { 23 * celsius },
  }
}

// Whether an egg was in the nest for a minute that passed in this tick. That includes the minute in
// which it hatches, freezes or drowns. A foot or a thief takes it before the minute passes.
spec fn spends_a_minute(before: Season, after: Season, slot: Slot) -> Bool {
  after.now > before.now
    and before.clutch.eggs[slot].fate is :waiting
    and after.clutch.eggs[slot].fate is not :lost(_, :trampled | :stolen)
}

// An egg's warmth changes only as a minute passes, and then by its own cover in her actual pose.
pub spec fn warms_by_own_cover(before: Season, after: Season, slot: Slot) -> Bool {
  (was, one) = (before.clutch.eggs[slot], after.clutch.eggs[slot])
  if spends_a_minute(before, after, slot) {
    one.warmth == warmed(was.warmth, actual_cover(after, slot), actual_climate(after))
  } else {
    one.warmth == was.warmth
  }
}

// Each minute, a chick grows by every degree above 24, and is harmed by every degree below 18. It
// gets over two degrees of that harm from 24 up. Nothing else changes either figure.
pub spec fn grows_and_chills_by_warmth(before: Season, after: Season, slot: Slot) -> Bool {
  (was, one) = (before.clutch.eggs[slot], after.clutch.eggs[slot])
  (grown, chilled) = (one.growth - was.growth, one.chill - was.chill)
  if not spends_a_minute(before, after, slot) {
    grown == 0 and chilled == 0
  } else if one.warmth >= 24 * celsius {
    grown == one.warmth - 24 * celsius and chilled == -min(2 * celsius, was.chill)
  } else {
    grown == 0 and chilled == max(18 * celsius - one.warmth, 0)
  }
}

// The rules above take `warmed` on trust. Whatever its formula, these must hold for the player.
pub proof fn brooding_is_fair(game: Season, warmth: Warmth, cover: Cover) {
  spec air = calendar.air(game.now)
  spec next = warmed(warmth, cover, actual_climate(game))

  // She does nothing for an egg that she leaves bare, and never cools one that she covers.
  claim warmed(warmth, 0, actual_climate(game)) <= max(warmth, air)
  claim next >= min(warmth, air)

  // A hungry mother can't warm an egg enough to grow.
  claim if game.belly == 0 and max(warmth, air) <= 24 * celsius { next <= 24 * celsius }

  // However cold the night, a fed one warms a chilled egg that she covers, and keeps it growing.
  claim if game.belly > 0 and cover == 100 { next > min(warmth, 24 * celsius) }
}

// As 03:00 strikes, the night gains a plan, which has the cover that warmed each egg in that minute
// and its fate afterward. No other tick adds a plan, and none changes one.
pub spec fn plans_each_night(before: Season, after: Season) -> Bool {
  count = before.plans.size
  if after.now == before.now or (after.now + 6 * 60) % (24 * 60) != 3 * 60 {
    return identical(after.plans, before.plans)
  }

  after.plans.size == count + 1
    and identical(after.plans[..count], before.plans[..])
    and is_plan_of(after.plans[count], after)
}

spec fn is_plan_of(plan: Plan, game: Season) -> Bool {
  plan.night == game.now / (24 * 60) + 1
    and (plan.pose is none) == (game.mother.stance is not :sitting)
    and every slot in 0..laid {
      plan.covers()[slot] == actual_cover(game, slot)
        and plan.fates[slot] == game.clutch.eggs[slot].fate
    }
}

// A waiting egg hatches or is lost only for the cause that its fate names, and at the time it
// names.
pub spec fn ends_for_its_own_cause(before: Season, after: Season, slot: Slot) -> Bool {
  (was, one) = (before.clutch.eggs[slot], after.clutch.eggs[slot])
  was.fate is not :waiting or match one.fate {
    :waiting => true
    :hatched(at) => at == after.now and one.warmth > 24 * celsius
    :lost(at, :chilled) => at == after.now and one.warmth < 18 * celsius
    :lost(at, :trampled) => at == before.now and was.is_cracked and stands_on(after.mother, slot)
    :lost(at, :stolen) => at == before.now and is_left_to_thief(before, after.mother, slot)
    :lost(at, :too_late) => at == after.now and at == 6 * 24 * 60
  }
}

// Only her own foot cracks a shell, and a crack never mends.
pub spec fn cracks_only_underfoot(before: Season, after: Season, slot: Slot) -> Bool {
  (was, one) = (before.clutch.eggs[slot], after.clutch.eggs[slot])
  one.is_cracked == was.is_cracked or (one.is_cracked and stands_on(after.mother, slot))
}

// She can't run over a waiting egg and get away with it. The egg that suffers is the nearest one.
pub spec fn pays_for_careless_steps(before: Season, after: Season, slot: Slot) -> Bool {
  (was, one, mother) = (before.clutch.eggs[slot], after.clutch.eggs[slot], after.mother)
  was.fate is not :waiting
    or (not (stands_on(mother, slot) and mother.speed > 120.0)
      and (not is_trodden_on(was, one) or every other in 0..laid {
        before.clutch.eggs[other].fate is not :waiting or not is_nearer(mother, other, slot)
      }))
}

pub spec fn is_trodden_on(was: Egg, one: Egg) -> Bool {
  if was.is_cracked { one.fate is :lost(_, :trampled) } else { one.is_cracked }
}

pub spec fn is_nearer(mother: Runner, one: Slot, other: Slot) -> Bool {
  distance(mother.place, ring.place(one)) < distance(mother.place, ring.place(other))
}

pub spec fn stands_on(mother: Runner, slot: Slot) -> Bool {
  mother.stance is :standing and distance(mother.place, ring.place(slot)) < 15.0
}

// Whether the thief is prying at this very egg, and she's too far away to scare it.
pub spec fn is_left_to_thief(game: Season, mother: Runner, slot: Slot) -> Bool {
  raider = game.thief else return false
  raider.target == slot
    and raider.errand is :prying(_)
    and distance(raider.place, ring.place(slot)) < 38.0
    and not (distance(raider.place, mother.place) < 150.0)
}
