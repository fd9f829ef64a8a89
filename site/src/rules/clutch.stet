// All the eggs that she laid, and what has become of them.
import json { Json }
import ./calendar { Minute }
import ./egg { Climate, Egg, Loss, follows_cover }
import ./feathers { Covers }
import ./promises
import ./ring { Slot, laid }

// An egg keeps its slot whatever becomes of it.
pub type Clutch { pub readonly eggs: List<Egg> }
  claim @eggs.size == laid

pub data Tally { hatched: Int, waiting: Int, lost: Int }

pub Clutch is Json

// She laid a pair at a time, clockwise, so the first pairs have a head start.
pub fn Clutch.new() -> Clutch {
  Clutch { eggs: List.filled_by(laid, slot => Egg(egg.full_growth * (5 - slot / 2) * 7 / 100)) }
}

pub fn Clutch.tally(self) -> Tally {
  claim result.hatched + result.waiting + result.lost == laid
  claim result.hatched == @eggs.count(one => one.fate is :hatched(_))
  claim result.waiting == @eggs.count(one => one.fate is :waiting)
  claim result.lost == @eggs.count(one => one.fate is :lost(_, _))

  var hatched = 0, waiting = 0, lost = 0
  for one in @eggs {
    match one.fate {
      :hatched(_) => hatched += 1
      :waiting => waiting += 1
      :lost(_, _) => lost += 1
    }
  }

  Tally { hatched, waiting, lost }
}

pub fn Clutch.waiting_slots(self) -> List<Slot> {
  var slots = List<Slot>()
  for slot in 0..laid {
    if @eggs[slot].is_waiting() { slots.push(slot) }
  }

  slots
}

// Whether every egg that had hatched or been lost is just as it was.
pub spec fn keeps_fates(before: Clutch, after: Clutch) -> Bool {
  every slot in 0..laid {
    before.eggs[slot].is_waiting() or after.eggs[slot] == before.eggs[slot]
  }
}

// Whether no egg has warmed, grown or chilled, and any whose fate has changed was lost to this
// cause.
pub spec fn only_loses(before: Clutch, after: Clutch, cause: Loss, now: Minute) -> Bool {
  every slot in 0..laid {
    (was, one) = (before.eggs[slot], after.eggs[slot])
    (one.warmth, one.growth, one.chill) == (was.warmth, was.growth, was.chill)
      and (one.fate == was.fate or one.fate == :lost(now, cause))
  }
}

pub fn Clutch.pass_minute(edit self, covers: Covers, climate: Climate, now: Minute) {
  claim every slot in 0..laid {
    follows_cover(old @eggs[slot], @eggs[slot], covers[slot], climate, now)
  }

  for slot in 0..laid { @eggs[slot].pass_minute(covers[slot], climate, now) }
}

pub fn Clutch.tread_on(edit self, slot: Slot, now: Minute) {
  claim keeps_fates(old self, self) and only_loses(old self, self, :trampled, now)
  claim every other in 0..laid { other == slot or @eggs[other] == old @eggs[other] }
  claim if old @eggs[slot].is_waiting() { promises.is_trodden_on(old @eggs[slot], @eggs[slot]) }

  @eggs[slot].tread_on(now)
}

pub fn Clutch.lose(edit self, slot: Slot, cause: Loss, now: Minute) {
  proved require cause is :stolen | :too_late

  claim keeps_fates(old self, self) and only_loses(old self, self, cause, now)
  claim every other in 0..laid { other == slot or @eggs[other] == old @eggs[other] }

  @eggs[slot].lose(cause, now)
}

// The rains end the season, and take any egg that's still waiting.
pub fn Clutch.flood(edit self, now: Minute) {
  claim keeps_fates(old self, self) and only_loses(old self, self, :too_late, now)
  claim every one in @eggs { not one.is_waiting() }
  claim every slot in 0..laid { @eggs[slot].is_cracked == old @eggs[slot].is_cracked }

  for edit one in @eggs { one.lose(:too_late, now) }
}
