// What would become of each waiting egg, if she sat down now and stayed until the next noon.
import ./calendar { Minute, next_noon, season_length }
import ./egg { Cover, Egg }
import ./feathers { Covers }
import ./ring { Slot, laid }
import ./season { Belly, Season, climate, full_belly }
import ./clutch { Clutch }

pub type Outlook = hatches | freezes(at: Minute) | too_late | frail | safe

pub table word_for(outlook: Outlook) -> Str {
  :hatches    => "hatches"
  :freezes(_) => "freezes"
  :too_late   => "too late"
  :frail      => "frail"
  :safe       => "safe"
}

// There's none for an egg that has already hatched or been lost.
pub type Outlooks = List<Outlook?> where it.size == laid

// With the covers that the tags show.
pub fn as_shown(game: Season) -> Outlooks {
  outlooks(game.clutch, game.mother.landing_pose().covers(), game.now, game.belly)
}

pub fn if_fed(game: Season) -> Outlooks {
  outlooks(game.clutch, game.mother.landing_pose().covers(), game.now, full_belly)
}

// Whether each egg would freeze if it lay bare from now on. Her belly is nothing to a bare egg.
pub fn needs_cover(clutch: Clutch, now: Minute) -> List<Bool> {
  outlooks(clutch, feathers.uncovered, now, 0).map(outlook => outlook is some(:freezes(_)))
}

// Copies of the eggs go through the very minutes that the season would put them through.
fn outlooks(clutch: Clutch, covers: Covers, now: Minute, belly: Belly) -> Outlooks {
  var ahead = copy clutch
  until = next_noon(now)
  for minute in now + 1..=until {
    ahead.pass_minute(covers, climate(minute, max(belly - (minute - now), 0)), minute)
  }

  List.filled_by(laid, slot => {
    if clutch.eggs[slot].is_waiting() { judge(ahead.eggs[slot], until) } else { none }
  })
}

// The egg is as it would be at `until`, just before any rain.
fn judge(one: Egg, until: Minute) -> Outlook {
  match one.fate {
    :hatched(_) => :hatches
    :lost(at, _) => :freezes(at)
    :waiting if until == season_length => :too_late
    :waiting => if one.is_frail() { :frail } else { :safe }
  }
}
