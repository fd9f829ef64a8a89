// The season's clock, and the temperature of the air.
import math { tau }

// Temperatures are whole thousandths of a degree Celsius.
pub const celsius = 1000
pub type Warmth = Int where 0 <= it <= 40 * celsius

pub const hour = 60
pub const day = 24 * hour

// The coldest point of each night. The rains come after the last one.
const night_lows = [15, 12, 9, 13, 7, 10]
const afternoon_high = 30

pub const days = 6
pub const season_length = days * day

// A time in the season, in minutes. The season's days run from one sunrise to the next.
pub type Minute = Int where 0 <= it <= season_length

const sunrise = 6 * hour
pub const daylight = 14 * hour
const noon = 6 * hour
const warmest_time = 8 * hour
const coldest_time = 21 * hour

// Days are counted from 1, and the season's closing moment belongs to the last of them.
pub fn day_number(now: Minute) -> Int { min(now / day + 1, days) }

pub fn time_of_day(now: Minute) -> Text {
  since_midnight = (now + sunrise) % day
  "{(since_midnight / hour).zero_pad(2)}:{(since_midnight % hour).zero_pad(2)}"
}

pub fn is_night(now: Minute) -> Bool { now % day >= daylight or now == season_length }

pub fn date(now: Minute) -> Text {
  "{if is_night(now) { "Night" } else { "Day" }} {day_number(now)}, {time_of_day(now)}"
}

// At 12:00 exactly, it's tomorrow's. After the last noon, it's the end of the season.
pub fn next_noon(now: Minute) -> Minute {
  // The season starts at 06:00.
  claim result == season_length or (result > now and (result + 6 * 60) % (24 * 60) == 12 * 60)
  claim every minute in now + 1..result { (minute + 6 * 60) % (24 * 60) != 12 * 60 }

  min(now + day - (now + day - noon) % day, season_length)
}

// The minute at which 03:00 strikes in a night. Nights are counted from 1.
pub fn dead_of_night(night: Int) -> Int { (night - 1) * day + coldest_time }

// How many nights have reached their 03:00.
pub fn nights_reached(now: Minute) -> Int { (now + day - coldest_time) / day }

// In whole degrees.
pub fn low_tonight(now: Minute) -> Int { night_lows[day_number(now) - 1] }

// The air warms until 14:00, and then cools until 03:00.
pub fn air(now: Minute) -> Warmth {
  since_warmest = (now - warmest_time).floor_mod(day)
  cooling_time = coldest_time - warmest_time
  coldness = if since_warmest <= cooling_time {
    eased(since_warmest, cooling_time)
  } else {
    eased(day - since_warmest, day - cooling_time)
  }

  // A morning is still warming up from the night before.
  low = night_lows[max(now - warmest_time, 0) / day]
  degrees = F64(afternoon_high) - coldness * F64(afternoon_high - low)
  (degrees * F64(celsius)).round().to_int_clamped(0, 40 * celsius)
}

// Rises smoothly from 0 to 1 as `part` goes from 0 to `whole`.
fn eased(part: Int, whole: Int) -> F64 { (1.0 - (tau / 2.0 * F64(part) / F64(whole)).cos()) / 2.0 }

// The sun's way round, in radians from sunrise.
pub fn sun_angle(now: Minute) -> F64 { tau * F64(now % day) / F64(day) }

// From 0 by day to 1 at night. The sun is up from 06:00 to 20:00.
pub fn darkness(now: Minute) -> F64 {
  from_midday = ((now + 5 * hour) % day - 12 * hour).abs()
  eased((from_midday - 6 * hour).clamp(0, 3 * hour), 3 * hour)
}

pub fn whole_degrees(warmth: Warmth) -> Int { (warmth + celsius / 2) / celsius }
