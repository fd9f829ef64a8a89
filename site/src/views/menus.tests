import test_tabs { css, open_tab, role, wait }
import ../testing/playing { crack_basil, hold_key, move_pointer, stand_up }
import ../testing/readings { is_muted, is_paused, switches, text_of }
import ../testing/seasons { idle_until }
import ../testing/tabs { carry_on, start_on_phone, start_season }

with test_tabs

test "the title and the pause menu list Z and C" {
  set_time_limit(120s)
  tab = start_season()
  tab.press("p")
  expect tab.has_text(css(".for-keys"), "Z and C trim it by 3°")
  tab.reload()
  expect tab.has_text(css(".for-keys"), "Z and C trim it by 3°")
}

test "the title and the pause menu say that the keys steer in a leap too" {
  set_time_limit(120s)
  tab = open_tab("/")
  expect tab.is_visible(css(".title dd", text: "Steer, in a leap too"))
  tab.click("Begin the season")
  tab.press("p")
  expect tab.is_visible(css(".pause dd", text: "Steer, in a leap too"))
}

test "the title and the pause menu explain the five words and the snowflake" {
  set_time_limit(120s)
  tab = open_tab("/")
  tab.resize(1280, 600)
  button = tab.bounding_box("Begin the season")
  expect button.y + button.height <= 600.0 and tab.bounding_box(css("h1")).y >= 0.0
  for menu in [".title", ".pause"] {
    expect text_of(tab, "{menu} p b") == "hatches | freezes | too late | frail | safe"
    expect text_of(tab, "{menu} p:has(svg)").contains("marks one that needs cover")
    if menu == ".title" {
      tab.click("Begin the season")
      tab.press("p")
    }
  }
}

test "the pause menu tells a touch screen of the buttons, and any other of the keys" {
  set_time_limit(120s)
  has_touch = each(true, false)
  tab = if has_touch { start_on_phone() } else { start_season() }
  tab.press("p")
  shown = tab.screen()
  touch_line = "Use the buttons for the keys, and drag across the sand to swing her tail."
  expect shown.contains(touch_line) == has_touch
  expect shown.contains("W A S D work too.") != has_touch
}

test "the keys don't move her until the season has begun, and Space begins it" {
  set_time_limit(120s)
  tab = open_tab("/")
  expect text_of(tab, "h1") == "Home to the Eggs"
  tab.press("up")
  tab.press("space")
  wait(300ms)
  expect not tab.is_visible("Begin the season")
  expect text_of(tab, ".almanac h2") == "Day 1, 06:00"
}

test "a pause stops the clock until it's over" {
  set_time_limit(120s)
  key = each("p", "escape")
  tab = start_season()
  stand_up(tab)
  tab.press(key)
  wait(2s)
  expect is_paused(tab) and text_of(tab, ".almanac h2") == "Day 1, 06:07"
  tab.press(key)
  wait(1s)
  expect not tab.is_visible(role(:dialog)) and text_of(tab, ".almanac h2") == "Day 1, 06:22"
}

test "holding the key that paused the game doesn't resume it" {
  set_time_limit(120s)
  key = each("p", "escape")
  tab = start_season()
  tab.key_down(key)
  for _ in 0..5 {
    tab.key_repeat(key)
    wait(50ms)
    expect is_paused(tab)
  }
}

test "a season that's over can't be paused, and goes on to its record" {
  set_time_limit(120s)
  tab = carry_on(idle_until(calendar.season_length - 10))
  tab.click("Resume")
  wait(500ms)
  expect text_of(tab, ".hint") == "The season is over."
  tab.press("p")
  expect not is_paused(tab)
  tab.click("Pause")
  expect not is_paused(tab)
  wait(2s)
  expect tab.is_visible(role(:region, "Hatching record"))
}

test "M mutes the game while it's paused, as the menu says" {
  set_time_limit(120s)
  tab = start_season()
  tab.press("p")
  tab.press("m")
  expect is_muted(tab)
}

test "a key flips the same switch, or none, whether or not the game is paused" {
  set_time_limit(120s)
  tab = start_season(frame_rate: 4)
  for modifier in ["", "ctrl+", "alt+", "shift+"] {
    for key in ["p", "m", "x"] {
      flips = [false, true].map(starts_paused => {
        if is_paused(tab) != starts_paused { tab.press("p") }
        before = switches(tab)
        tab.press("{modifier}{key}")
        after = switches(tab)
        (before.is_paused != after.is_paused, before.is_muted != after.is_muted)
      })

      expect (modifier, key, flips[1]) == (modifier, key, flips[0])
    }
  }
}

test "after the Pause button has been used, Space doesn't press it again" {
  set_time_limit(120s)
  tab = start_season()
  tab.click("Pause")
  tab.click("Resume")
  tab.press("space")
  wait(200ms)
  expect not tab.is_visible(role(:dialog))
}

test "starting over brings back the first morning" {
  set_time_limit(120s)
  tab = start_season()
  hold_key(tab, "up", 2s)
  tab.click("Pause")
  tab.click("Start over")
  tab.click("Yes, start over")
  wait(1s)
  expect text_of(tab, ".almanac h2") == "Day 1, 06:00"
  expect tab.count(css(".feathers.sitting")) == 1
}

test "nothing of the old season shows in a new one" {
  set_time_limit(120s)
  tab = start_season()
  fresh = tab.screen()

  // She cracks an egg, and the player starts over with a key down and the tail curled.
  crack_basil(tab)
  tab.key_down("up")
  move_pointer(tab, 300.0)
  tab.press("p")
  expect tab.count(css(".toast")) == 1
  tab.press_in("Start over", "enter")
  tab.press_in("Yes, start over", "enter")
  for _ in 0..4 {
    wait(500ms)
    expect tab.screen() == fresh
  }
}

test "an address with a senseless scrub still opens" {
  set_time_limit(120s)
  tab = open_tab("/?scrub={each("x", "-5", "9223372036854775807")}")
  wait(100ms)
  expect tab.is_visible("Begin the season")
}
