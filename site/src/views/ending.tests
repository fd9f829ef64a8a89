import test_tabs { BrowserTab, becomes_true, css, role, wait }
import ../playing { open_with_kept, play_beside, stand_up, start_season, text_of }
import ../rules/autopilot { play_season }
import ../rules/calendar { day }
import ../rules/kept { text_for }
import ../rules/runner { Controls }
import ../rules/season { Season }

with test_tabs

fn column(tab: BrowserTab, number: Int) -> List<Text> {
  tab.texts(css("tbody tr > :nth-child({number})"))
}

// Whether each row has this part.
fn rows_with(tab: BrowserTab, selector: Str) -> List<Bool> {
  List.filled_by(12, slot => tab.count(css("tbody tr:nth-of-type({slot + 1}) {selector}")) > 0)
}

// Compares the marks on the dial with the eggs of a season that has just ended.
fn check_dial(tab: BrowserTab, played: Season) {
  for slot, one in played.clutch.eggs {
    fate = if one.fate is :hatched(_) { "hatched" } else { "lost" }
    expect tab.count(css(".egg[aria-label='{ring.names[slot]}: {fate}'] circle.{fate}")) == 1
  }
}

// Compares the page's record with the eggs and diaries of the same season, played without a page.
fn check_record(tab: BrowserTab, played: Season) {
  (eggs, diaries) = (played.clutch.eggs, played.diaries)
  expect column(tab, 1) == ring.names
  expect column(tab, 2) == eggs.map(one => "{record.outcome(one.fate)}")
  expect column(tab, 3) == eggs.map(one => match one.fate {
    :hatched(at) | :lost(at, _) => calendar.date(at)
    :waiting => "never"
  })

  expect column(tab, 4) == eggs.map(one => "{one.percent_grown()}%")
  expect column(tab, 5) == diaries.map(diary => "{diary.average_cover()}%")
  expect column(tab, 6) == diaries.map(diary => "{(diary.coldest + 500) / 1000}°")

  // This class turns a row's words and its chart from red to green.
  hatched = eggs.map(one => one.fate is :hatched(_))
  expect rows_with(tab, ".fate.hatched") == hatched and rows_with(tab, "svg.hatched") == hatched

  for slot, diary in diaries {
    points = tab.attribute(css("tbody tr:nth-of-type({slot + 1}) polyline"), "points") else ""
    expect points.starts_with("0,7 ") and points.words().list().size == diary.hourly_warmth.size
    expect points.contains(" 20,{(40.0 - F64(diary.hourly_warmth[20]) / 1000.0).round_to(1)} ")
  }
}

// Each egg fits in 100 pixels, with its six texts and its chart whole and apart.
fn check_cards(tab: BrowserTab, width: Int, height: Int) {
  tab.resize(width, height)
  (rows, cells) = (tab.bounding_boxes(css("tbody tr")), tab.bounding_boxes(css("tbody td")))
  expect rows.size == 12 and cells.size == 12 * 7
  expect rows.all(row => row.height <= 100.0) and rows[11].y - rows[0].y <= 1100.0
  for i, cell in cells {
    expect cell.overlaps(rows[i / 7]) and not cells[..i].any(other => other.overlaps(cell))
  }

  expect not tab.overflows_horizontally(css(".ending, tbody td"))
  expect tab.bounding_boxes(css("tbody svg")).count(it => it.width > 80.0 and it.height > 30.0)
    == 12
}

test "a kept record is true, and on a phone each egg fits in 100 pixels with all its figures" {
  set_time_limit(120s)
  played = play_season(1, :careless)
  tab = open_with_kept(text_for(played))
  tab.click("See the last record")
  for (width, height) in [(320, 568), (667, 375), (768, 1024), (769, 1024), (390, 664)] {
    check_cards(tab, width, height)
  }

  check_record(tab, played)
  expect text_of(tab, ".best") == "Scrub no. 1. Your best is 6 of 12."
}

test "a season played with the keys ends in a true record of every egg, and another can begin" {
  set_time_limit(15m)
  tab = start_season(frame_rate: 10)
  tab.resize(320, 320)
  var played = Season(1)

  // She forages for three days, and then sits out the rest.
  play_beside(tab, edit played, now => now.now > 2 * day + 12 * 60 and now.mother.is_sitting())
  tab.set_frame_rate(4)
  while not played.is_over() {
    wait(1s)
    for _ in 0..60 { _ = played.tick(Controls {}) }
  }

  tab.resize(1280, 800)
  check_dial(tab, played)
  wait(2500ms)

  hatched = played.clutch.eggs.count(one => one.fate is :hatched(_))
  expect 0 < hatched < 12
  expect text_of(tab, ".tally li") == "{hatched} hatched | 0 waiting | {12 - hatched} lost"
  expect text_of(tab, ".summary")
    == "{hatched} of 12 hatched, after {played.meals} meals and {played.returns} returns to the nest."
  expect text_of(tab, ".best") == "Scrub no. 1. Your best is {hatched} of 12."
  expect tab.stored(:local, "best") == "{hatched}"
  check_record(tab, played)

  tab.press("space")
  expect tab.is_visible(role(:region, "Hatching record"))
  tab.click("New season")
  wait(3s)
  expect text_of(tab, ".tally li") == "0 hatched | 12 waiting | 0 lost"
}

test "a season of only sitting ends in an empty nest, and leaves the best score as it was" {
  set_time_limit(10m)
  tab = start_season(frame_rate: 4)
  tab.store(:local, "best", "7")
  tab.resize(320, 320)
  stand_up(tab)
  tab.press("down")
  expect becomes_true(90s, () => tab.count(css(".toast")) > 0)
  expect text_of(tab, ".toast") == "Amber, Basil and Loam were lost to the cold."
  expect becomes_true(90s, () => tab.has_text(css(".toast"), "The rains have come."))
  wait(2500ms)
  expect text_of(tab, "h1") == "An empty nest"
  expect text_of(tab, ".tally li") == "0 hatched | 0 waiting | 12 lost"
  expect text_of(tab, ".summary") == "0 of 12 hatched, after 0 meals and 0 returns to the nest."
  expect text_of(tab, ".best") == "Scrub no. 1. Your best is 7 of 12."
  expect not tab.overflows_horizontally(css(".ending"))
  check_cards(tab, 390, 664)

  tab.click("Same scrub again")
  wait(500ms)
  expect text_of(tab, ".almanac h2") == "Day 1, 06:00" and text_of(tab, ".toast") == ""
}
