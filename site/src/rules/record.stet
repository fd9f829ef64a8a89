// The hatching record that a season ends with.
import fields
import ./calendar { Minute, whole_degrees }
import ./diary { Diary }
import ./egg { Egg, Fate }
import ./night { Plan }
import ./ring { Slot, laid }
import ./season { Season }

pub data Entry {
  slot: Slot,
  name: Text,
  outcome: Text,
  is_hatched: Bool,
  ended: Minute,
  grown: Int,
  cover: Int,
  coldest: Int,
}

pub Entry is fields.Fields

pub table outcome(fate: Fate) -> Str {
  :waiting            => "Waiting"
  :hatched(_)         => "Hatched"
  :lost(_, :chilled)  => "Lost to the cold"
  :lost(_, :trampled) => "Trampled"
  :lost(_, :stolen)   => "Stolen"
  :lost(_, :too_late) => "Lost to the rains"
}

// The words are written out again, so that a slip in `outcome` can't give an egg another's fate.
spec fn tells_of(line: Entry, one: Egg) -> Bool {
  match one.fate {
    :waiting => not line.is_hatched and line.outcome == "Waiting"
    :hatched(at) => line.is_hatched and line.ended == at and line.outcome == "Hatched"
    :lost(at, cause) => not line.is_hatched and line.ended == at and match cause {
      :chilled => line.outcome == "Lost to the cold"
      :trampled => line.outcome == "Trampled"
      :stolen => line.outcome == "Stolen"
      :too_late => line.outcome == "Lost to the rains"
    }
  }
}

pub fn entries(game: Season) -> List<Entry> {
  // Every egg has one line, under its own name and with its own fate.
  claim result.size == laid
  claim every slot in 0..laid {
    result[slot].slot == slot
      and result[slot].name == ring.names[slot]
      and tells_of(result[slot], game.clutch.eggs[slot])
  }

  // A line never contradicts itself: its color, its words and its growth all agree.
  claim every line in result {
    line.is_hatched == (line.outcome == "Hatched") and line.is_hatched == (line.grown == 100)
  }

  List.filled_by(laid, slot => entry(slot, game.clutch.eggs[slot], game.diaries[slot], game.now))
}

fn entry(slot: Slot, one: Egg, diary: Diary, now: Minute) -> Entry {
  Entry {
    slot,
    name: ring.names[slot],
    outcome: outcome(one.fate),
    is_hatched: one.fate is :hatched(_),
    ended: one.waited_until(now),
    grown: one.percent_grown(),
    cover: diary.average_cover(),
    coldest: whole_degrees(diary.coldest),
  }
}

// There's no plan of a night that passed before plans were first kept.
pub data Night { key number: Int, plan: Plan?, caption: Text }

// Each night whose 03:00 the season has reached.
pub fn nights(game: Season) -> List<Night> {
  // Night 1's 03:00 comes 21 hours into the season.
  claim every number in 1..=7 {
    (number <= result.size) == (game.now >= (24 * number - 3) * 60)
  }

  claim every index, night in result {
    night.number == index + 1 and match night.plan {
      some(plan) => plan.night == night.number
      none => every plan in game.plans { plan.night != night.number }
    }
  }

  List.filled_by(calendar.nights_reached(game.now), index => {
    number = index + 1
    plan = copy game.plans.first_where(one => one.night == number)
    Night { number, plan, caption: "Night {number}: {summary(plan)}" }
  })
}

fn summary(plan: Plan?) -> Text {
  match plan {
    none => "not recorded"
    some(one) if one.pose is none => "she was up"
    some(one) => "covered {one.covered()} of {one.waiting()}"
  }
}

pub table verdict(hatched: Int) -> Str {
  12     => "A perfect season"
  9..=11 => "A fine brood"
  5..=8  => "A fair brood"
  1..=4  => "A hard season"
  else   => "An empty nest"
}
