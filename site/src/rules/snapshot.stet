// A season as text, for the browser to keep. keeping.stet decides when.
//
// The text may have been damaged or edited. Reading it checks the ranges and the claims of every
// type in a season, and the functions here check what play keeps true besides.
import json { Json }
import ./calendar { Minute, day_number, hour }
import ./clutch { Clutch }
import ./diary { Diary }
import ./egg { Egg, Fate }
import ./feathers { Pose }
import ./night { Plan }
import ./prey { Kind, Prey }
import ./ring { laid }
import ./runner { Runner }
import ./season { Season }
import ./thief { Thief }
import ./plane
import ./scrub

pub data Snapshot { scrub_number: Int, season: Season }
Snapshot is Json { is_saved = true }

// Bearings aren't wrapped at 360°, but nothing can turn this far in a season.
const furthest_bearing = 1_000_000.0

// In ticks. No wait comes near it, and it leaves an age room to go on counting.
const billion_years = 1_000_000_000 * 365 * 24 * 60 * 60 * runner.ticks_per_second

pub fn Snapshot.text(self) -> Text { json.encode(self) }

// Gives none unless the text is a season that has begun, and that the rules allow.
pub fn Snapshot.read(text: Str) -> Snapshot? {
  snapshot = try json.try_decode<Snapshot>(text)
  if is_allowed(snapshot.season, Season(snapshot.scrub_number)) { snapshot } else { none }
}

// Being written and read gives her no turn and no spin, and changes no egg. The prover can't say so
// of a whole season, since it doesn't know that a random generator reads back.
pub proof fn reads_back(mother: Runner, clutch: Clutch) {
  claim identical(json.try_decode<Runner>(json.encode(mother)), some(mother))
  claim json.try_decode<Clutch>(json.encode(clutch)) == clutch
}

fn is_allowed(game: Season, start: Season) -> Bool {
  game.has_begun
    and game.land == start.land
    and is_possible_mother(game.mother)
    and has_possible_meals(game, start)
    and has_possible_ages(game)
    and has_possible_thief(game)
    and has_possible_plans(game)
    and 0 <= game.returns <= game.now
    and game.diaries.size == laid
    and List.filled_by(laid, slot => slot).all(slot => {
      is_possible_egg(game.clutch.eggs[slot], start.clutch.eggs[slot], game.diaries[slot], game.now)
    })
}

fn is_in_scrub(place: plane.Point) -> Bool { place.length() <= scrub.radius }

fn is_possible_bearing(bearing: F64) -> Bool { bearing.abs() < furthest_bearing }

fn is_possible_mother(mother: Runner) -> Bool {
  // Sliding along a boulder can round her speed up by a hair.
  0.0 <= mother.speed < runner.sprint_speed + 0.001
    and is_in_scrub(mother.place)
    and is_possible_bearing(mother.heading())
    and is_possible_bearing(mother.course)
    and match mother.stance {
      :sitting => mother.speed == 0.0 and mother.balance.spin == 0
      :standing => true
      :leaping(ticks_left) => 1 <= ticks_left <= runner.leap_ticks
    }
}

// Whatever is missing from the scrub has been eaten, and only a meal adds to her belly.
fn has_possible_meals(game: Season, start: Season) -> Bool {
  Kind.all.all(kind => game.prey.count(one => one.kind == kind) <= kind.count)
    and game.prey.all(one => is_possible_prey(one))
    and start.prey.size - game.prey.size
      <= game.meals
      <= start.prey.size * day_number(game.now) - game.prey.size
    and game.belly <= max(start.belly - game.now, 0) + game.meals * Kind.lizard.hours * hour
}

// The prey go on aging and turning while the clock waits, so the season's length limits neither.
fn is_possible_prey(one: Prey) -> Bool {
  is_in_scrub(one.place)
    and 0 <= one.age < billion_years
    and (is_possible_bearing(one.heading) or one.heading.abs() < F64(one.age) * prey.sharpest_turn)
    and 0 <= one.fright <= prey.fright_ticks
}

// They all waited alike. Seeds don't age, but any other that's much younger has replaced a meal.
fn has_possible_ages(game: Season) -> Bool {
  oldest = game.prey.map(one => one.age).max() else return true
  game.prey.count(one => one.kind != :seeds and oldest - one.age >= prey.age_spread) <= game.meals
}

fn has_possible_thief(game: Season) -> Bool {
  has_raided =
    thief.raid_days.has(game.last_raid_day) and game.last_raid_day <= day_number(game.now)
  raider = game.thief else return has_raided or game.last_raid_day == 0
  has_raided
    and is_in_scrub(raider.place)
    and is_possible_bearing(raider.heading)
    and match raider.errand {
      :prying(ticks) => 0 <= ticks <= thief.prying_ticks
      else => true
    }
}

// There's a plan of every night so far, apart from those before plans were first kept.
fn has_possible_plans(game: Season) -> Bool {
  unrecorded = calendar.nights_reached(game.now) - game.plans.size
  unrecorded >= 0
    and game.plans.map(plan => plan.night)
      == List.filled_by(game.plans.size, i => unrecorded + i + 1)
    and game.plans.all(plan => is_possible_plan(plan, game.clutch))
}

fn is_possible_plan(plan: Plan, clutch: Clutch) -> Bool {
  if plan.pose is some(pose) and not is_possible_seat(pose) { return false }
  plan.fates == clutch.eggs.map(one => fate_as_of(one.fate, calendar.dead_of_night(plan.night)))
}

// A full curl bends her by 81°, or a hair more once both bearings are rounded.
fn is_possible_seat(pose: Pose) -> Bool {
  pose.place.length() <= ring.center_radius
    and is_possible_bearing(pose.heading)
    and (pose.heading - pose.tail_heading).abs() < 81.001
}

// An egg's fate just as a minute had struck. A foot or a thief takes an egg later in its minute.
fn fate_as_of(fate: Fate, minute: Int) -> Fate {
  match fate {
    :lost(at, :trampled | :stolen) if at == minute => :waiting
    :hatched(at) | :lost(at, _) if at > minute => :waiting
    else => fate
  }
}

// An egg's diary has every minute that it has waited, and it can only change so much in each.
fn is_possible_egg(one: Egg, as_laid: Egg, diary: Diary, now: Minute) -> Bool {
  minutes = one.waited_until(now)
  minutes <= now
    and diary.minutes == minutes
    and diary.hourly_warmth.size == minutes / hour + 1
    and 0 <= diary.cover_total <= 100 * minutes
    and (diary.hourly_warmth + [one.warmth]).all(it => diary.coldest <= it <= season.fed_warmth)
    and 0 <= one.growth - as_laid.growth <= minutes * (season.fed_warmth - egg.growing_warmth)
    and one.chill <= minutes * max(egg.chilling_warmth - diary.coldest, 0)
    and (one.is_cracked or one.fate is not :lost(_, :trampled))
    and (minutes == calendar.season_length or one.fate is not :lost(_, :too_late))
}
