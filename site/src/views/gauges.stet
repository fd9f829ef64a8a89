// The panels that show the time, her belly, her tail and her pace.
import icons { Icon }
import ../rules/advice
import ../rules/balance { Balance, degree, full_curl }
import ../rules/calendar { Minute, hour }
import ../rules/runner { safe_speed, sprint_speed }
import ../rules/season { Belly, full_belly }

pub view Almanac(now: Minute, belly: Belly) {
  <section class="panel almanac" aria-label="Time and weather">
    <h2>
      <Icon name={if calendar.is_night(now) { icons.moon } else { icons.sun }}/>
      <span>{calendar.date(now)}</span>
    </h2>
    <div class="days" role="img" aria-label="Day {calendar.day_number(now)} of {calendar.days}">
      for _ in 0..calendar.days { <span></span> }
      <i style.left="{percent(F64(now), F64(calendar.season_length))}%"></i>
    </div>
    <dl>
      <div><dt>"Air"</dt><dd>"{calendar.whole_degrees(calendar.air(now))}°"</dd></div>
      <div><dt>"Low tonight"</dt><dd>"{calendar.low_tonight(now)}°"</dd></div>
      <div class.low={belly < 4 * hour}>
        <dt>"Belly"</dt>
        <dd>
          if belly == 0 { "empty" } else { "{belly.ceil_div(hour)} h" }
        </dd>
      </div>
    </dl>
    <div class="bar belly" class.low={belly < 4 * hour}>
      <span style.width="{percent(F64(belly), F64(full_belly))}%"></span>
    </div>
  </section>
}

// A screen reader would read the hint out at each change of its time, so it's given its own copy.
pub view Hint(advice: advice.Advice) {
  live gist = advice.gist()
  var announced = advice.text()

  task announce {
    restart on @gist

    @announced = advice.text()
  }

  <p class="panel hint" class.urgent={advice.is_urgent()}>{advice.text()}</p>
  <p class="sr-only" role="status">{@announced}</p>
}

pub view Footing(balance: Balance, speed: F64) {
  live degrees = (balance.borrowed().abs() + degree / 2) / degree
  live reach = percent(F64(balance.curl.abs()), F64(2 * full_curl))

  <section class="panel footing" aria-label="Tail and pace">
    <div>
      <p class="debt">
        if @degrees == 0 {
          "Tail straight"
        } else {
          "Borrowed {@degrees}° {if balance.curl < 0 { "left" } else { "right" }}"
        }
      </p>
      <div class="bar tail" class.left={balance.curl < 0}>
        <span style.width="{@reach}%"></span>
        <i style.left="50%"></i>
      </div>
    </div>
    <div>
      <p class="pace">
        if speed > safe_speed { "Too fast for eggs" } else { "Safe among eggs" }
      </p>
      <div class="bar speed" class.fast={speed > safe_speed}>
        <span style.width="{percent(speed, sprint_speed)}%"></span>
        <i style.left="{percent(safe_speed, sprint_speed)}%"></i>
      </div>
    </div>
  </section>
}

fn percent(part: F64, whole: F64) -> F64 { (100.0 * part / whole).round_to(1) }
