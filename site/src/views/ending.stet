// The screen that a season ends on, with its record of every egg.
import extra/data_table
import ../game
import ../rules/calendar { Warmth, celsius, hour, season_length }
import ../rules/egg
import ../rules/record { Entry }
import ../rules/ring { laid }
import ./count { Count }
import ./night_plan { NightPlan }

pub view Ending() {
  live tally = game.season.clutch.tally()

  // The focus starts on the heading, so that a late leap doesn't press a button.
  <section class="ending" aria-label="Hatching record">
    <header>
      <hgroup>
        <h1 tabindex="-1" autofocus>{record.verdict(@tally.hatched)}</h1>
        <p class="summary">
          "{@tally.hatched} of {laid} hatched, after {game.season.meals.with_noun("meal", "meals")}"
          " and {game.season.returns.with_noun("return", "returns")} to the nest."
        </p>
      </hgroup>
      <div class="count"><Count tally={@tally}/></div>
    </header>
    <Record/>
    <p class="legend">
      "Each chart spans the six days. A chick grows in the amber band, and chills in the blue."
    </p>
    <Nights/>
    <footer>
      <p class="best">"Scrub no. {game.scrub_number}. Your best is {game.best.value} of {laid}."</p>
      <button on.click={game.start_in(game.scrub_number)}>"Same scrub again"</button>
      <button class="primary" on.click={game.start_in_new_scrub()}>"New season"</button>
    </footer>
  </section>
}

view Record() {
  live columns = [
    data_table.column("name", "Egg"),
    data_table.column("outcome", "Fate"),
    data_table.column("ended", "When"),
    data_table.column("grown", "Grown", numeric: true),
    data_table.column("cover", "Mean cover", numeric: true),
    data_table.column("coldest", "Coldest", numeric: true),
    data_table.column("chart", "Warmth", sortable: false, has_data: false),
  ]

  live table = data_table.table(record.entries(game.season), entry => entry.name, @columns)

  <data_table.Table table={@table} label="Hatching record">
    view cell(entry, field) {
      match field {
        "name" => <b>{entry.name}</b>
        "outcome" => <span class="fate" class.hatched={entry.is_hatched}>{entry.outcome}</span>
        "ended" => "{calendar.date(entry.ended)}"
        "grown" => "{entry.grown}%"
        "cover" => "{entry.cover}%"
        "coldest" => "{entry.coldest}°"
        else => <Chart entry={entry}/>
      }
    }
  </data_table.Table>
}

view Nights() {
  live nights = record.nights(game.season)

  if @nights.is_empty() { return }
  <section class="nights" aria-label="Night by night">
    for night in @nights {
      <figure>
        if night.plan is some(plan) { <NightPlan plan={plan}/> } else { <div class="blank"></div> }
        <figcaption>{night.caption}</figcaption>
      </figure>
    }
  </section>
  <p class="legend">
    "Each plan is the ring at 03:00. A waiting egg is solid if it was at least half covered, and hollow if not. A check marks one that had hatched, and a cross one that was lost."
  </p>
}

// The chart is a unit across for each hour of the season, and a unit high for each degree.
const top_degrees = 40
const bottom_degrees = 5

view Chart(entry: Entry) {
  live readings = game.season.diaries[entry.slot].hourly_warmth
  live width = season_length / hour

  <svg
    viewBox="0 0 {@width} {top_degrees - bottom_degrees}"
    preserveAspectRatio="none"
    class.hatched={entry.is_hatched}
    role="img"
    aria-label="{entry.name}’s warmth, hour by hour"
  >
    <rect class="growing" width={@width} height={depth(egg.growing_warmth)}/>
    <rect class="chilling" y={depth(egg.chilling_warmth)} width={@width} height={top_degrees}/>
    <polyline points={List.filled_by(@readings.size, i => "{i},{depth(@readings[i])}").join(" ")}/>
  </svg>
}

fn depth(warmth: Warmth) -> F64 { (F64(top_degrees) - F64(warmth) / F64(celsius)).round_to(1) }
