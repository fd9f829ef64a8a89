// The outlook as the page shows it.
import test_tabs { BrowserTab, css, wait }
import ./rules/outlook
import ./rules/ring
import ./testing/canvas { tag_words }
import ./testing/playing { hold_key, stand_up }
import ./testing/readings { egg_label, text_of }
import ./testing/seasons {
  idle_until, play_until, third_night_hint, third_night_marks, third_night_tags, time_on,
}
import ./testing/tabs { carry_on, start_season }

with test_tabs

// The eggs that have a snowflake on the dial. Just those are said to need cover.
fn marked(tab: BrowserTab) -> Text {
  names = ring.names.filter(name => tab.count(css(".egg[aria-label^={name}] .snowflake")) == 1)
  expect names == ring.names.filter(name => egg_label(tab, name).ends_with(", needs cover"))
  names.join(" ")
}

// The letters are thick enough here for their inks to be read.
fn sharpen(tab: BrowserTab) {
  tab.resize(1000, 660, pixel_ratio: 2.0)
  wait(250ms)
}

test "at noon the tags, the dial and the hint turn to the coming night" {
  set_time_limit(120s)
  before = carry_on(idle_until(time_on(3, 11, minutes: 59)))
  sharpen(before)
  expect tag_words(before) == List.filled(12, "safe").join(" ")
  expect not text_of(before, ".hint").contains("freeze") and marked(before) == ""
  before.close()

  tab = carry_on(idle_until(time_on(3, 12)))
  sharpen(tab)
  expect tag_words(tab) == third_night_tags and text_of(tab, ".hint.urgent") == third_night_hint
  expect marked(tab) == third_night_marks
}

test "the outlook is the same after a pause and a reload" {
  set_time_limit(120s)
  tab = start_season(frame_rate: 4)
  tab.resize(320, 320)
  stand_up(tab)
  tab.press("down")
  wait(57s)
  tab.press("p")
  expect text_of(tab, ".almanac h2").starts_with("Day 3, 15:")
  tab.reload()
  tab.click("Carry on")
  sharpen(tab)
  expect tag_words(tab) == third_night_tags and text_of(tab, ".hint.urgent") == third_night_hint
  expect marked(tab) == third_night_marks
}

test "the tags and the hint keep up as she trims her tail" {
  set_time_limit(120s)
  seven = "Clay Dune Ember Fern Grit Iris Jasper"
  tab = carry_on(idle_until(time_on(5, 13)))
  sharpen(tab)
  tab.click("Resume")
  stand_up(tab)
  expect text_of(tab, ".hint.urgent") == "Ember would freeze at 03:16. Try another heading."
  expect marked(tab) == seven
  tab.press("c")
  wait(750ms)
  expect text_of(tab, ".hint.urgent") == "Ember would freeze at 04:41. Go and eat."
  expect tag_words(tab).starts_with("- - safe safe freezes safe ") and marked(tab) == seven
  tab.press("c")
  wait(750ms)
  expect tag_words(tab) == "- - safe safe frail safe frail - safe safe - -"
  expect not text_of(tab, ".hint").contains("freez") and marked(tab) == seven
}

test "a tag tells of a hatching, and of the rains" {
  set_time_limit(120s)
  tab = carry_on(idle_until(time_on(6, 12)))
  sharpen(tab)
  expect tag_words(tab) == "- - too late too late - too late too late - too late too late - -"
  expect marked(tab) == ""
  tab.close()

  game = play_until(now => now.mother.is_sitting() and outlook.as_shown(now).has(some(:hatches)))
  hatching = carry_on(game)
  sharpen(hatching)
  expect tag_words(hatching)
    == outlook.as_shown(game).map(it => it.map(one => outlook.word_for(one)) else "-").join(" ")
}

test "the dial marks the same eggs from far off, and no mark lies over an egg's warmth" {
  set_time_limit(120s)
  tab = carry_on(idle_until(time_on(3, 12)))
  tab.click("Resume")
  hold_key(tab, "up", 4s)
  expect marked(tab) == third_night_marks and not text_of(tab, ".hint").contains("freeze")
  for (width, height) in [(1000, 900), (320, 568)] {
    tab.resize(width, height)
    warmths = tab.bounding_boxes(css(".egg text"))
    flakes = tab.bounding_boxes(css(".snowflake svg"))
    expect flakes.size == 6 and flakes.all(flake => flake.width >= 8.0)
    expect not flakes.any(flake => warmths.any(warmth => warmth.overlaps(flake)))
  }
}
