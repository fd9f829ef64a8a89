// A whole season, which moves on a tick at a time. The same seed and controls give the same season.
import json { Json }
import random { Rng }
import ./balance { keeps_spin, turns_against_tail }
import ./calendar { Minute, celsius, day, hour, season_length }
import ./clutch { Clutch, keeps_fates, only_loses }
import ./diary { Diary }
import ./egg { Climate }
import ./feathers { Covers }
import ./night { Plan }
import ./plane { Point }
import ./prey { Prey }
import ./promises { has_an_egg_waiting }
import ./ring { Slot, laid }
import ./runner { Controls, Going, Runner }
import ./scrub { Scrub }
import ./thief { Thief }

// Her belly is measured in the minutes that it will keep her going.
pub const full_belly = 22 * hour
pub type Belly = Int where 0 <= it <= full_belly

pub const fed_warmth = 38 * celsius
const hungry_warmth = 23 * celsius

// While she sits, a minute passes in every tick. While she's up, it takes this many.
const ticks_per_running_minute = 4

const body_radius = 15.0
const hardest_push = 7.0

// Things that the page may want to show or sound.
pub type Event =
  | leaped
  | landed
  | sat
  | ate(kind: prey.Kind, place: Point)
  | cracked(slot: Slot)
  | hatched(slot: Slot)
  | lost(slot: Slot)
  | thief_came
  | thief_fled
  | rains_came

pub type Season {
  pub readonly land: Scrub,
  pub readonly mother: Runner,
  pub readonly belly: Belly,
  pub readonly prey: List<Prey>,
  pub readonly thief: Thief?,
  pub readonly clutch: Clutch,
  pub readonly diaries: List<Diary>,
  pub readonly plans: List<Plan> = [],  // A season that was kept before there were plans has none.
  pub readonly now: Minute,
  pub readonly has_begun: Bool,  // The clock waits until she first gets up.
  pub readonly meals: Int,
  pub readonly returns: Int,
  pub readonly ticks_into_minute: Int,
  has_been_away: Bool,  // Whether she has left the mound since she last sat.
  pub readonly last_raid_day: Int,
  rng: Rng,
}
  // No egg is left waiting once the rains have come.
  claim @now < season_length or every one in @clutch.eggs { one.fate is not :waiting }

  // The clock stands at zero until she first gets up.
  claim @has_begun or (@now == 0 and @mother.is_sitting())
  claim 0 <= @ticks_into_minute < ticks_per_running_minute

  // She sits nowhere but in the bare center, which is where the tests of cover try her poses.
  claim @mother.stance is not :sitting or @mother.place.length() <= ring.center_radius

  // Nothing that the page can call changes an egg that has hatched or been lost.
  claim every pub method { keeps_fates(old @clutch, @clutch) }

pub Season is Json

pub fn Season.new(seed: Int) -> Season {
  var rng = random.new(seed), stock = List<Prey>()
  land = Scrub(edit rng)
  prey.restock(edit stock, land, edit rng)
  eggs = Clutch()
  Season {
    land,
    mother: Runner(plane.origin, 0, stance: :sitting),
    belly: 9 * hour,
    prey: stock,
    thief: none,
    diaries: eggs.eggs.map(one => Diary(one.warmth)),
    plans: [],
    clutch: eggs,
    now: 0,
    has_begun: false,
    meals: 0,
    returns: 0,
    has_been_away: false,
    last_raid_day: 0,
    ticks_into_minute: 0,
    rng,
  }
}

pub fn Season.is_over(self) -> Bool {
  claim result == not has_an_egg_waiting(self)

  @clutch.eggs.all(one => not one.is_waiting())
}

pub fn Season.is_hungry(self) -> Bool { @belly == 0 }

// Only a sitting mother covers anything.
pub fn Season.covers(self) -> Covers {
  if @mother.is_sitting() { @mother.pose().covers() } else { feathers.uncovered }
}

pub fn climate(now: Minute, belly: Belly) -> Climate {
  Climate { air: calendar.air(now), mother: if belly == 0 { hungry_warmth } else { fed_warmth } }
}

pub fn Season.tick(edit self, controls: Controls) -> List<Event> {
  // A season that's over stays just as it ended.
  claim if old @is_over() { identical(self, old self) and result.is_empty() }

  claim old @is_over() or promises.keeps_time(old self, self)
  claim promises.feeds_only_by_meals(old self, self)

  // Nothing else that happens in a tick can add to her spin in midair.
  claim if old @mother.stance is :leaping(_) and not old @is_over() {
    keeps_spin(old @mother.balance, @mother.balance)
      and turns_against_tail(old @mother.balance, @mother.balance)
  }

  claim old @is_over() or promises.tail_obeys(old @mother, @mother, controls.curl)
  claim old @is_over() or promises.keeps_no_borrowed_turn(old @mother, @mother, controls.turn)

  // The pose that she sits down in is final, until she gets up.
  claim if old @mother.is_sitting() and @mother.is_sitting() { identical(@mother, old @mother) }

  claim every slot in 0..laid { promises.warms_by_own_cover(old self, self, slot) }
  claim every slot in 0..laid { promises.grows_and_chills_by_warmth(old self, self, slot) }
  claim every slot in 0..laid { promises.ends_for_its_own_cause(old self, self, slot) }
  claim every slot in 0..laid { promises.cracks_only_underfoot(old self, self, slot) }
  claim every slot in 0..laid { promises.pays_for_careless_steps(old self, self, slot) }
  claim promises.plans_each_night(old self, self)

  // She stumbles as she treads on an egg, so her speed has to be judged as her foot comes down.
  claim before Clutch.tread_on(_, slot, _) { last Runner.careless_step returned some(slot) }
  claim after Runner.careless_step returned some(slot) { Clutch.tread_on(slot: slot) called }

  if @is_over() { return [] }
  (stance, earlier) = (@mother.stance, copy @clutch)
  var events = List<Event>()
  @move_mother(controls, edit events)
  @hunt(edit events)
  @tempt_thief(edit events)
  @move_thief(edit events)
  @run_clock(edit events)
  if stance_change(stance, @mother.stance) is some(event) { events.push(event) }
  events + fate_changes(earlier, @clutch)
}

fn Season.move_mother(edit self, controls: Controls, edit events: List<Event>) {
  claim keeps_fates(old @clutch, @clutch) and only_loses(old @clutch, @clutch, :trampled, @now)
  claim every slot in 0..laid {
    (was, one) = (old @clutch.eggs[slot], @clutch.eggs[slot])
    one == was
      or (promises.stands_on(@mother, slot)
        and one.is_cracked
        and (was.is_cracked or one.fate == was.fate))
  }

  claim every slot in 0..laid { promises.pays_for_careless_steps(old self, self, slot) }

  going = Going { is_in_thicket: @land.has_thicket_at(@mother.place), is_hungry: @is_hungry() }
  @mother.tick(controls, going)
  if @mother.is_sitting() {
    if @has_been_away { @returns += 1 }
    @has_been_away = false
    return
  }

  @has_begun = true
  if not @mother.is_on_mound() { @has_been_away = true }
  if @obstacle_push() is some(push) {
    // If she lands on top of a boulder, she slides off over a few ticks.
    @mother.push_back(push * min(hardest_push / max(push.length(), 0.001), 1.0))
  }

  if @mother.careless_step(@clutch) is some(slot) {
    @mother.stumble()
    @clutch.tread_on(slot, @now)
    if @clutch.eggs[slot].is_waiting() { events.push(:cracked(slot)) }
  }
}

// A leap clears a boulder, but not the cliffs.
fn Season.obstacle_push(self) -> Point? {
  if @mother.is_airborne() { return scrub.cliff_push(@mother.place, body_radius) }
  @land.push_on(@mother.place, body_radius)
}

fn Season.hunt(edit self, edit events: List<Event>) {
  for edit one in @prey { one.tick(@mother, @land) }
  index = @prey.find_where(one => one.is_caught_by(@mother)) else return
  meal = @prey.remove(index)
  @belly = min(@belly + meal.kind.hours * hour, full_belly)
  @meals += 1
  events.push(:ate(meal.kind, meal.place))
}

// The thief goes for the egg that's furthest from her.
fn Season.tempt_thief(edit self, edit events: List<Event>) {
  today = calendar.day_number(@now)
  is_due = thief.raid_days.has(today) and @last_raid_day != today and @thief is none
  if not is_due or @mother.place.length() < thief.tempting_distance { return }
  target = @clutch.waiting_slots().max_by(slot => plane.distance(ring.place(slot), @mother.place))
    else return
  @thief = Thief(target)
  @last_raid_day = today
  events.push(:thief_came)
}

fn Season.move_thief(edit self, edit events: List<Event>) {
  claim keeps_fates(old @clutch, @clutch) and only_loses(old @clutch, @clutch, :stolen, @now)
  claim every slot in 0..laid {
    (was, one) = (old @clutch.eggs[slot], @clutch.eggs[slot])
    one.is_cracked == was.is_cracked
      and (one.fate == was.fate or promises.is_left_to_thief(old self, @mother, slot))
  }

  var raider = @thief else return
  was_a_threat = raider.is_a_threat()
  if raider.tick(@mother.place, @clutch.eggs[raider.target].is_waiting(), @land) {
    @clutch.lose(raider.target, :stolen, @now)
  } else if was_a_threat and not raider.is_a_threat() {
    events.push(:thief_fled)
  }

  @thief = if raider.is_gone() { none } else { raider }
}

// The clock can hatch an egg, freeze it or bring the rains, but can't break it or take it.
spec fn only_time_passes(before: Season, after: Season, slot: Slot) -> Bool {
  (was, one) = (before.clutch.eggs[slot], after.clutch.eggs[slot])
  promises.ends_for_its_own_cause(before, after, slot)
    and one.is_cracked == was.is_cracked
    and (one.fate == was.fate or one.fate is not :lost(_, :trampled | :stolen))
}

fn Season.run_clock(edit self, edit events: List<Event>) {
  claim if old @has_begun and old @now < season_length { promises.keeps_time(old self, self) }
  claim if not @has_begun { identical(self, old self) }
  claim @belly == max(old @belly - (@now - old @now), 0)
  claim keeps_fates(old @clutch, @clutch)
  claim every slot in 0..laid { promises.warms_by_own_cover(old self, self, slot) }
  claim every slot in 0..laid { promises.grows_and_chills_by_warmth(old self, self, slot) }
  claim every slot in 0..laid { only_time_passes(old self, self, slot) }
  claim promises.plans_each_night(old self, self)

  if not @has_begun or @now == season_length { return }
  @ticks_into_minute += 1
  if not @mother.is_sitting() and @ticks_into_minute < ticks_per_running_minute { return }
  @ticks_into_minute = 0
  @pass_minute()
  if @now == season_length {
    events.push(:rains_came)
  } else if @now % day == 0 {
    prey.restock(edit @prey, @land, edit @rng)
  }
}

fn Season.pass_minute(edit self) {
  proved require @has_begun

  claim @now == old @now + 1 and @belly == max(old @belly - 1, 0)
  claim keeps_fates(old @clutch, @clutch)
  claim every slot in 0..laid { promises.warms_by_own_cover(old self, self, slot) }
  claim every slot in 0..laid { promises.grows_and_chills_by_warmth(old self, self, slot) }
  claim every slot in 0..laid { only_time_passes(old self, self, slot) }
  claim promises.plans_each_night(old self, self)

  (covers, waiting) = (@covers(), @clutch.waiting_slots())
  @belly = max(@belly - 1, 0)
  @now += 1
  @clutch.pass_minute(covers, climate(@now, @belly), @now)
  for slot in waiting {
    @diaries[slot].note_minute(@clutch.eggs[slot].warmth, covers[slot])
  }

  today = calendar.day_number(@now)
  if @now == calendar.dead_of_night(today) {
    pose = if @mother.is_sitting() { @mother.pose() } else { none }
    @plans.push(Plan { night: today, pose, fates: @clutch.eggs.map(one => one.fate) })
  }

  if @now == season_length { @clutch.flood(@now) }
}

fn stance_change(before: runner.Stance, after: runner.Stance) -> Event? {
  match (before, after) {
    (:standing, :leaping(_)) => :leaped
    (:leaping(_), :standing) => :landed
    (:standing, :sitting) => :sat
    else => none
  }
}

fn fate_changes(before: Clutch, after: Clutch) -> List<Event> {
  var events = List<Event>()
  for slot in 0..laid {
    if not before.eggs[slot].is_waiting() { continue }
    match after.eggs[slot].fate {
      :hatched(_) => events.push(:hatched(slot))
      :lost(_, _) => events.push(:lost(slot))
      :waiting => {}
    }
  }

  events
}
