import test_tabs { BrowserTab, css, wait }
import ./rules/plane { point }
import ./rules/ring { Slot }
import ./rules/runner { Controls }
import ./testing/canvas { color_on_nest, is_cover_green, panels_of }
import ./testing/playing { hold_key, move_pointer, stand_up }
import ./testing/readings { egg_label, heading, season_in, text_of }
import ./testing/seasons { text_for }
import ./testing/tabs { new_tab, open_record, start_on_phone, start_season }

with test_tabs

// The first letter of each chosen egg.
fn initials_where(is_chosen: fn(Slot) -> Bool) -> Text {
  var letters = ""
  for slot in 0..ring.laid {
    if is_chosen(slot) { letters.add(ring.names[slot].first_bytes(1)) }
  }

  letters
}

// Whether the middle of an egg shows its shell on the canvas.
fn is_in_sight(tab: BrowserTab, slot: Slot) -> Bool {
  color = color_on_nest(tab, ring.place(slot))
  color.g > color.r + 20 and color.g > color.b
}

// The record that a tab's season ends in if no more keys are pressed. It's quicker to play the rest
// out without the page.
fn record_after_waiting(tab: BrowserTab) -> BrowserTab {
  var game = season_in(tab)
  tab.close()
  while not game.is_over() { _ = game.tick(Controls {}) }
  open_record(text_for(game))
}

test "README.md's example goes as it says" {
  set_time_limit(120s)
  tab = new_tab()
  tab.visit("/?scrub=1")
  tab.press("enter")
  expect text_of(tab, ".almanac h2") == "Day 1, 06:00"
  stand_up(tab)
  for _ in 0..3 { tab.press("c") }
  wait(1s)
  expect text_of(tab, ".debt") == "Borrowed 9° right"
  tab.press("down")
  wait(250ms)
  expect tab.count(css(".feathers.sitting")) == 1
  expect text_of(record_after_waiting(tab), "h1") == "An empty nest"
}

test "the season opens on twelve waiting eggs, with the clock stopped" {
  set_time_limit(120s)
  tab = start_season()
  wait(2s)
  expect text_of(tab, ".almanac h2") == "Day 1, 06:00"
  expect text_of(tab, ".almanac dd") == "18° | 15° | 9 h"
  expect text_of(tab, ".tally li") == "0 hatched | 12 waiting | 0 lost"
  expect egg_label(tab, "Amber") == "Amber: 33°, growing, 35% grown"
  expect egg_label(tab, "Loam") == "Loam: 33°, growing, 0% grown"
  expect tab.attribute(css(".egg[aria-label^=Clay] .growth"), "stroke-dasharray") == "28 100"

  // Clay lies at a bearing of 79°, and the dial is 104 from its middle to each egg.
  expect tab.attribute(css(".egg[aria-label^=Clay]"), "transform") == "translate(102.1 -19.8)"

  // Her belly holds 22 hours.
  (fill, bar) = (tab.bounding_box(css(".belly span")), tab.bounding_box(css(".belly")))
  expect (fill.width / bar.width).is_near(9.0 / 22.0, 0.005)
}

test "the heading that she sits in decides which eggs are hidden, and which stay warm" {
  set_time_limit(120s)
  tab = start_season()
  stand_up(tab)
  move_pointer(tab, 300.0)
  hold_key(tab, "down", 100ms)
  move_pointer(tab, 0.0)
  expect heading(tab) == 36
  wait(1s)
  expect initials_where(slot => is_in_sight(tab, slot)) == "ABCGHI"
  expect initials_where(slot => is_cover_green(tab, slot)) == "DEFJKL"
  expect text_of(tab, ".hint") == "She’s covering 6 of 12 eggs. Time flies while she sits."

  // From 30.5°, two hours have taken each egg 65% of the way to 38°, or to the air's 20°.
  expect text_of(tab, ".egg text")
    == "24° | 24° | 25° | 35° | 35° | 35° | 24° | 24° | 26° | 35° | 35° | 35°"
}

test "exactly half covered counts as covered on the tag, in the hint and in the record" {
  set_time_limit(120s)
  kit = 10
  (pixels, cover, is_green, count) = each((81.0, 50, true, 7), (80.0, 49, false, 6))
  tab = start_season()
  stand_up(tab)
  move_pointer(tab, pixels)
  hold_key(tab, "down", 100ms)
  expect season_in(tab).covers()[kit] == cover and is_cover_green(tab, kit) == is_green
  expect text_of(tab, ".hint").starts_with("She’s covering {count} of 12 eggs.")
  expect record_after_waiting(tab).texts(css("figcaption"))[0] == "Night 1: covered {count} of 12"
}

test "night falls while she sits, and her belly empties" {
  set_time_limit(120s)
  tab = start_season(frame_rate: 4)
  by_day = color_on_nest(tab, point(-230.0, 60.0))
  stand_up(tab)
  tab.press("down")
  wait(18s)
  by_night = color_on_nest(tab, point(-230.0, 60.0))
  expect by_day.r > 200 and by_night.r < 120 and by_night.b > by_night.g
  expect text_of(tab, ".almanac h2") == "Night 1, 00:07"
  expect text_of(tab, ".almanac dd") == "17° | 15° | empty"
}

test "two fingers never zoom in on a game that's showing whole, whatever they land on" {
  set_time_limit(120s)
  tab = start_on_phone()
  tab.set_frame_rate(4)
  whole = tab.bounding_box(css("canvas"))

  // Each spot is in the middle of a panel, a button or the sand.
  spots = (panels_of(tab) + [whole]).map(box => (box.x + box.width / 2.0, box.y + box.height / 2.0))
  for (x, y) in spots {
    tab.finger_down(css("main"), x - 5.0, y - 5.0)
    tab.finger_down(css("main"), x + 5.0, y + 5.0, finger: 2)
    tab.finger_move(css("main"), x, if y < 400.0 { y + 300.0 } else { y - 300.0 }, finger: 2)
    wait(250ms)
    expect (x, y, tab.bounding_box(css("canvas"))) == (x, y, whole)
    tab.cancel_touch()
  }
}

test "no run of clicks, keys and reloads breaks the page" {
  set_time_limit(120s)
  start_season(frame_rate: 4).run_random_steps(30)
}
