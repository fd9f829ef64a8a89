// The outlook as the page shows it.
import test_tabs { BrowserTab, wait }
import ./playing { carry_on, stand_up, start_season, tag_words, text_of }
import ./rules/kept { play_until }
import ./rules/outlook
import ./rules/season { idle_until, time_on }

with test_tabs

const third_night = "freezes freezes safe safe frail safe safe freezes safe safe freezes freezes"
const third_hint = "Amber would freeze at 07:27, and 4 more by noon. Try another heading."

// The letters are thick enough here for their inks to be read.
fn sharpen(tab: BrowserTab) {
  tab.resize(1000, 660, pixel_ratio: 2.0)
  wait(250ms)
}

test "at noon the tags and the hint turn to the coming night" {
  set_time_limit(120s)
  before = carry_on(idle_until(time_on(3, 11, minutes: 59)))
  sharpen(before)
  expect tag_words(before) == List.filled(12, "safe").join(" ")
  expect not text_of(before, ".hint").contains("freeze")
  before.close()

  tab = carry_on(idle_until(time_on(3, 12)))
  sharpen(tab)
  expect tag_words(tab) == third_night and text_of(tab, ".hint.urgent") == third_hint
}

test "the outlook is the same after a pause and a reload" {
  set_time_limit(120s)
  tab = start_season(frame_rate: 4)
  tab.resize(320, 320)
  stand_up(tab)
  tab.press("down")
  wait(57s)
  tab.press("p")
  expect text_of(tab, ".almanac h2").starts_with("Day 3, 15:")
  tab.reload()
  tab.click("Carry on")
  sharpen(tab)
  expect tag_words(tab) == third_night and text_of(tab, ".hint.urgent") == third_hint
}

test "the tags and the hint keep up as she trims her tail" {
  set_time_limit(120s)
  tab = carry_on(idle_until(time_on(5, 13)))
  sharpen(tab)
  tab.click("Resume")
  stand_up(tab)
  expect text_of(tab, ".hint.urgent") == "Ember would freeze at 03:16. Try another heading."
  tab.press("c")
  wait(750ms)
  expect text_of(tab, ".hint.urgent") == "Ember would freeze at 04:41. Go and eat."
  expect tag_words(tab).starts_with("- - safe safe freezes safe ")
  tab.press("c")
  wait(750ms)
  expect tag_words(tab) == "- - safe safe frail safe frail - safe safe - -"
  expect not text_of(tab, ".hint").contains("freez")
}

test "a tag tells of a hatching, and of the rains" {
  set_time_limit(120s)
  tab = carry_on(idle_until(time_on(6, 12)))
  sharpen(tab)
  expect tag_words(tab) == "- - too late too late - too late too late - too late too late - -"
  tab.close()

  game = play_until(now => now.mother.is_sitting() and outlook.as_shown(now).has(some(:hatches)))
  hatching = carry_on(game)
  sharpen(hatching)
  expect tag_words(hatching)
    == outlook.as_shown(game).map(it => it.map(one => outlook.word_for(one)) else "-").join(" ")
}
