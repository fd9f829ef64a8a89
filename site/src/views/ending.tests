import test_tabs { BoundingBox, BrowserTab, becomes_true, css, role, wait }
import ../rules/calendar { day, season_length }
import ../rules/runner { Controls }
import ../rules/season { Season }
import ../testing/canvas { tag_words }
import ../testing/playing { play_beside, stand_up }
import ../testing/readings { heading, season_in, text_of }
import ../testing/seasons {
  before_plans, hold, idle_captions, idle_until, play_season, shortest_season, standing_season,
  text_for, third_night_hint, third_night_tags, without_plans,
}
import ../testing/tabs { carry_on, open_record, open_with_kept, start_on_phone, start_season }

with test_tabs

fn column(tab: BrowserTab, number: Int) -> List<Text> {
  tab.texts(css("tbody tr > :nth-child({number})"))
}

// Whether each row has this part.
fn rows_with(tab: BrowserTab, selector: Str) -> List<Bool> {
  List.filled_by(12, slot => tab.count(css("tbody tr:nth-of-type({slot + 1}) {selector}")) > 0)
}

// Compares the marks on the dial with the eggs of a season that has just ended.
fn check_dial(tab: BrowserTab, played: Season) {
  for slot, one in played.clutch.eggs {
    fate = if one.fate is :hatched(_) { "hatched" } else { "lost" }
    expect tab.count(css(".egg[aria-label='{ring.names[slot]}: {fate}'] circle.{fate}")) == 1
  }
}

// Compares the page's record with the eggs and diaries of the same season, played without a page.
fn check_record(tab: BrowserTab, played: Season) {
  (eggs, diaries) = (played.clutch.eggs, played.diaries)
  expect column(tab, 1) == ring.names
  expect column(tab, 2) == eggs.map(one => "{record.outcome(one.fate)}")
  expect column(tab, 3) == eggs.map(one => match one.fate {
    :hatched(at) | :lost(at, _) => calendar.date(at)
    :waiting => "never"
  })

  expect column(tab, 4) == eggs.map(one => "{one.percent_grown()}%")
  expect column(tab, 5) == diaries.map(diary => "{diary.average_cover()}%")
  expect column(tab, 6) == diaries.map(diary => "{(diary.coldest + 500) / 1000}°")

  // This class turns a row's words and its chart from red to green.
  hatched = eggs.map(one => one.fate is :hatched(_))
  expect rows_with(tab, ".fate.hatched") == hatched and rows_with(tab, "svg.hatched") == hatched

  for slot, diary in diaries {
    points = tab.attribute(css("tbody tr:nth-of-type({slot + 1}) polyline"), "points") else ""
    expect points.starts_with("0,7 ") and points.words().list().size == diary.hourly_warmth.size
    expect points.contains(" 20,{(40.0 - F64(diary.hourly_warmth[20]) / 1000.0).round_to(1)} ")
  }
}

// For each night's plan: its fans, and its covered, other waiting, hatched and lost eggs.
fn plan_marks(tab: BrowserTab) -> List<List<Int>> {
  List.filled_by(tab.count(css("figure")), index => {
    [".feathers path", ".covered", ".waiting:not(.covered)", ".hatched", ".lost"].map(part => {
      tab.count(css("figure:nth-of-type({index + 1}) {part}"))
    })
  })
}

// Compares the page's plans with those of the same season, played without a page.
fn check_plans(tab: BrowserTab, played: Season) {
  expect tab.texts(css("figcaption")) == record.nights(played).map(night => night.caption)
  for index, plan in played.plans {
    figure = "figure:nth-of-type({index + 1})"
    pose = plan.pose else panic("she sat out every night")
    expect heading(tab, plan: figure) == pose.heading.to_fixed(0).to_int()
    for slot, fate in plan.fates {
      class = match fate {
        :waiting => if pose.covers()[slot] >= 50 { "covered" } else { "waiting:not(.covered)" }
        :hatched(_) => "hatched"
        :lost(_, _) => "lost"
      }

      expect tab.count(css("{figure} g:nth-of-type({slot + 2}) .{class}")) == 1
    }
  }
}

// Each egg fits in 100 pixels, with its six texts and its chart whole and apart.
fn check_cards(tab: BrowserTab, width: Int, height: Int) {
  tab.resize(width, height)
  (rows, cells) = (tab.bounding_boxes(css("tbody tr")), tab.bounding_boxes(css("tbody td")))
  expect rows.size == 12 and cells.size == 12 * 7
  expect rows.all(row => row.height <= 100.0) and rows[11].y - rows[0].y <= 1100.0
  for i, cell in cells {
    expect cell.overlaps(rows[i / 7]) and not cells[..i].any(other => other.overlaps(cell))
  }

  expect not tab.overflows_horizontally(css(".ending, tbody td"))
  expect tab.bounding_boxes(css("tbody svg")).count(it => it.width > 80.0 and it.height > 30.0)
    == 12
}

test "a kept record is true, and on a phone each egg fits in 100 pixels with all its figures" {
  set_time_limit(120s)
  played = play_season(1, :careless)
  tab = open_record(text_for(played))
  for (width, height) in [(320, 568), (667, 375), (768, 1024), (769, 1024), (390, 664)] {
    check_cards(tab, width, height)
  }

  check_record(tab, played)
  check_plans(tab, played)
  expect text_of(tab, ".best") == "Scrub no. 1. Your best is 6 of 12."
}

test "a season played with the keys ends in a true record of every egg, and another can begin" {
  set_time_limit(15m)
  tab = start_season(frame_rate: 10)
  tab.resize(320, 320)

  // The prey have been moving for the half second since the season opened.
  var played = Season(1)
  _ = hold(edit played, Controls {}, 30)

  // She forages for three days, and then sits out the rest.
  play_beside(tab, edit played, now => now.now > 2 * day + 12 * 60 and now.mother.is_sitting())
  expect text_for(season_in(tab)) == text_for(played)
  tab.set_frame_rate(4)
  while not played.is_over() {
    wait(1s)
    for _ in 0..60 { _ = played.tick(Controls {}) }
  }

  tab.resize(1280, 800)
  check_dial(tab, played)
  wait(2500ms)

  hatched = played.clutch.eggs.count(one => one.fate is :hatched(_))
  expect 0 < hatched < 12
  expect text_of(tab, ".tally li") == "{hatched} hatched | 0 waiting | {12 - hatched} lost"
  expect text_of(tab, ".summary")
    == "{hatched} of 12 hatched, after {played.meals} meals and {played.returns} returns to the nest."
  expect text_of(tab, ".best") == "Scrub no. 1. Your best is {hatched} of 12."
  expect tab.stored(:local, "best") == "{hatched}"
  check_record(tab, played)
  check_plans(tab, played)

  tab.press("space")
  expect tab.is_visible(role(:region, "Hatching record"))
  tab.click("New season")
  wait(3s)
  expect text_of(tab, ".tally li") == "0 hatched | 12 waiting | 0 lost"
}

test "a season of only sitting ends in an empty nest, and leaves the best score as it was" {
  set_time_limit(10m)
  tab = start_season(frame_rate: 4)
  tab.store(:local, "best", "7")
  tab.resize(320, 320)
  stand_up(tab)
  tab.press("down")
  expect becomes_true(90s, () => tab.count(css(".toast")) > 0)
  expect text_of(tab, ".toast") == "Amber, Basil and Loam were lost to the cold."
  expect becomes_true(90s, () => tab.has_text(css(".toast"), "The rains have come."))
  wait(2500ms)
  expect text_of(tab, "h1") == "An empty nest"
  expect text_of(tab, ".tally li") == "0 hatched | 0 waiting | 12 lost"
  expect text_of(tab, ".summary") == "0 of 12 hatched, after 0 meals and 0 returns to the nest."
  expect text_of(tab, ".best") == "Scrub no. 1. Your best is 7 of 12."
  expect not tab.overflows_horizontally(css(".ending"))
  check_cards(tab, 390, 664)
  expect tab.texts(css("figcaption")) == idle_captions
  expect plan_marks(tab).map(plan => plan[2]) == [6, 6, 6, 1, 1, 0]
  expect plan_marks(tab)[3] == [3, 6, 1, 0, 5]

  tab.click("Same scrub again")
  wait(500ms)
  expect text_of(tab, ".almanac h2") == "Day 1, 06:00" and text_of(tab, ".toast") == ""
}

test "the plans fit a phone, and push neither the twelve lines down nor the buttons off a laptop" {
  set_time_limit(120s)
  text = text_for(idle_until(season_length))
  tab = open_record(text)
  for (width, height) in [(320, 568), (568, 320), (641, 900), (769, 1024), (1280, 720)] {
    tab.resize(width, height)
    (figures, last_line) =
      (tab.bounding_boxes(css("figure")), tab.bounding_boxes(css("tbody tr"))[11])
    expect figures.size == 6 and not tab.overflows_horizontally(css(".ending, figure"))
    for i, figure in figures {
      expect figure.width >= 80.0 and 0.0 <= figure.x <= F64(width) - figure.width
      expect figure.y >= last_line.y + last_line.height
      expect not figures[..i].any(other => other.overlaps(figure))
    }
  }

  button = tab.bounding_box("New season")
  expect button.y + button.height <= 720.0
  expect not tab.bounding_boxes(css("tbody tr")).any(line => line.overlaps(button))
}

test "sorting by When puts the eggs in the order that they ended, and ties in the ring's" {
  set_time_limit(120s)
  tab = open_record(text_for(idle_until(season_length)))
  tab.click("When")
  expect column(tab, 1).join(" ")
    == "Amber Basil Loam Kit Haze Ember Clay Dune Fern Grit Iris Jasper"
}

test "the record fills a window under 1200 pixels wide, and leaves a wider one's left to the nest" {
  set_time_limit(120s)
  tab = open_record(text_for(idle_until(season_length)))
  for (width, left) in [(1199, 0.0), (1200, 432.0)] {
    tab.resize(width, 800)
    expect tab.bounding_box(css(".ending"))
      == BoundingBox { x: left, y: 0.0, width: F64(width) - left, height: 800.0 }
  }
}

test "a mother who only stands has three plans, with no feathers on them" {
  set_time_limit(120s)
  (played, _) = standing_season()
  tab = open_record(text_for(played))
  expect text_of(tab, "figcaption")
    == "Night 1: she was up | Night 2: she was up | Night 3: she was up"
  expect plan_marks(tab) == List.filled(3, [0, 0, 12, 0, 0].list())
}

test "a season from before there were plans carries on, and its first nights aren't recorded" {
  set_time_limit(10m)
  tab = open_with_kept(before_plans)
  tab.click("Carry on")
  tab.resize(1000, 660, pixel_ratio: 2.0)
  wait(250ms)
  expect tag_words(tab) == third_night_tags
  expect text_of(tab, ".hint") == third_night_hint
  expect tab.count(css(".snowflake")) == 6
  tab.resize(320, 320)
  tab.click("Resume")
  expect becomes_true(2m, () => tab.count(css(".ending")) == 1)
  captions = tab.texts(css("figcaption"))
  expect captions[..2] == ["Night 1: not recorded", "Night 2: not recorded"]
  expect captions[2..] == idle_captions[2..] and tab.count(css("figure svg")) == 4
}

test "a record from before there were plans still shows" {
  set_time_limit(120s)
  played = idle_until(season_length)
  tab = open_record(without_plans(text_for(played)))
  check_record(tab, played)
  expect tab.texts(css("figcaption")) == List.filled_by(6, i => "Night {i + 1}: not recorded")
}

const pads: List<Text> = ["Run", "Brake", "Leap", "Steer left", "Steer right"]

test "on a tablet, taps that go on after the season's end leave the record showing" {
  set_time_limit(10m)
  (width, height, button) = each((1024, 768, "New season"), (1180, 820, "Same scrub again"))
  tab = carry_on(idle_until(season_length - 10), has_touch: true)
  tab.resize(width, height)
  tab.tap("Resume")
  boxes = pads.map(pad => tab.bounding_box(pad))
  wait(500ms)
  expect text_of(tab, ".hint") == "The season is over."

  // Each pad has two seconds of taps, and Run has two more while the record is on its way.
  for box in boxes[..1] + boxes {
    for _ in 0..6 {
      tab.finger_down(css("main"), box.x + box.width / 2.0, box.y + box.height / 2.0)
      tab.finger_up()
      wait(333ms)
    }
  }

  expect tab.is_visible(role(:region, "Hatching record"))
  tab.reload()
  tab.tap("See the last record")
  tab.tap(button)
  expect text_of(tab, ".almanac h2") == "Day 1, 06:00"
}

// A browser gives a tap to a control that it only just missed.
fn within_reach(box: BoundingBox) -> BoundingBox {
  BoundingBox {
    x: box.x - 24.0,
    y: box.y - 24.0,
    width: box.width + 48.0,
    height: box.height + 48.0,
  }
}

test "on every touch screen, nothing of the record can be pressed where a pad was" {
  set_time_limit(15m)
  records = [shortest_season(), idle_until(season_length)].map(played => {
    open_record(text_for(played), has_touch: true, browser: "{played.now}")
  })

  going = start_on_phone()
  going.set_frame_rate(4)
  for width in [320, 568, 768, 769, 1024, 1200] {
    for height in [320, 568, 639, 640, 1087, 1088] + List.filled_by(11, i => 700 + 100 * i) {
      if max(width, height) < 568 { continue }
      going.resize(width, height)
      reaches = going.bounding_boxes(css(".pads button")).map(pad => within_reach(pad))
      for tab in records {
        tab.resize(width, height)
        is_clear = not tab.bounding_boxes(css(".ending :is(button, select, a)")).any(control => {
          control.y < F64(height) and reaches.any(reach => reach.overlaps(control))
        })

        expect (width, height, is_clear) == (width, height, true)
      }
    }
  }
}
