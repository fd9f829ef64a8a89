// What would become of each waiting egg, if she sat down now and stayed until the next noon.
import ./calendar { Minute, next_noon, season_length }
import ./clutch { Clutch }
import ./egg { Egg }
import ./feathers { Covers }
import ./foresight { a_minute_on, brooded, outlook_of }
import ./ring { laid }
import ./season { Belly, Season, climate, full_belly }

pub type Outlook = hatches | freezes(at: Minute) | too_late | frail | safe

pub table word_for(outlook: Outlook) -> Str {
  :hatches    => "hatches"
  :freezes(_) => "freezes"
  :too_late   => "too late"
  :frail      => "frail"
  :safe       => "safe"
}

// There's none for an egg that has already hatched or been lost.
pub type Outlooks = List<Outlook?> where it.size == laid

// With the covers that the tags show.
pub fn as_shown(game: Season) -> Outlooks {
  outlooks(game.clutch, game.mother.landing_pose().covers(), game.now, game.belly)
}

pub fn if_fed(game: Season) -> Outlooks {
  spec covers = game.mother.landing_pose().covers()
  claim every slot in 0..laid {
    result[slot] == outlook_of(game.clutch.eggs[slot], covers[slot], game.now, 22 * 60)
  }

  outlooks(game.clutch, game.mother.landing_pose().covers(), game.now, full_belly)
}

// Whether each egg would freeze if it lay bare from now on. Her belly is nothing to a bare egg.
pub fn needs_cover(clutch: Clutch, now: Minute) -> List<Bool> {
  claim every slot in 0..laid {
    result[slot] == (outlook_of(clutch.eggs[slot], 0, now, 0) is some(:freezes(_)))
  }

  outlooks(clutch, feathers.uncovered, now, 0).map(outlook => outlook is some(:freezes(_)))
}

fn outlooks(clutch: Clutch, covers: Covers, now: Minute, belly: Belly) -> Outlooks {
  claim every slot in 0..laid {
    result[slot] == outlook_of(clutch.eggs[slot], covers[slot], now, belly)
  }

  until = next_noon(now)
  ahead = run_ahead(clutch, covers, now, belly, until)
  List.filled_by(laid, slot => {
    if clutch.eggs[slot].is_waiting() { judge(ahead.eggs[slot], until) } else { none }
  })
}

// Copies of the eggs go through the very minutes that the season would put them through.
fn run_ahead(clutch: Clutch, covers: Covers, now: Minute, belly: Belly, until: Minute) -> Clutch {
  claim every slot in 0..laid {
    result.eggs[slot] == brooded(clutch.eggs[slot], covers[slot], now, belly, until)
  }

  var ahead = clutch, minute = now, left = belly
  while minute < until {
    invariant every slot in 0..laid {
      brooded(ahead.eggs[slot], covers[slot], minute, left, until)
        == brooded(clutch.eggs[slot], covers[slot], now, belly, until)
    }

    spec earlier = ahead
    (minute, left) = (minute + 1, max(left - 1, 0))
    ahead.pass_minute(covers, climate(minute, left), minute)
    prove every slot in 0..laid {
      ahead.eggs[slot] == a_minute_on(earlier.eggs[slot], covers[slot], minute, left)
    }
  }

  ahead
}

// The egg is as it would be at `until`, just before any rain.
fn judge(one: Egg, until: Minute) -> Outlook {
  match one.fate {
    :hatched(_) => :hatches
    :lost(at, _) => :freezes(at)
    :waiting if until == season_length => :too_late
    :waiting => if one.is_frail() { :frail } else { :safe }
  }
}
