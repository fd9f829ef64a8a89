import test_tabs { BrowserTab, css, wait }
import ../testing/playing { hold_key, rush_the_ring, stand_up }
import ../testing/readings { text_of }
import ../testing/seasons { idle_until, time_on }
import ../testing/tabs { carry_on, start_season }

with test_tabs

test "a sprint at the ring brings a warning, and the pace gauge agrees" {
  set_time_limit(120s)
  tab = start_season()
  expect text_of(tab, ".pace") == "Safe among eggs"
  rush_the_ring(tab)
  expect text_of(tab, ".pace") == "Too fast for eggs"
  expect text_of(tab, ".hint.urgent").starts_with("Too fast for the eggs!")
}

test "her belly is rounded up to whole hours, and marked as low under four" {
  set_time_limit(120s)
  (hours, minutes, figure, is_low) =
    each((11, 0, "4 h", false), (11, 1, "4 h", true), (14, 59, "1 h", true), (15, 0, "empty", true))
  tab = carry_on(idle_until(time_on(1, hours, minutes: minutes)))
  expect tab.texts(css(".almanac dd")).last() == figure
  expect text_of(tab, ".low dd") == (if is_low { figure } else { "" })
  expect (tab.count(css(".belly.low")) == 1) == is_low
}

test "the three tips on foraging take turns, a day each" {
  set_time_limit(120s)
  first = "Run over seeds and beetles to fill her belly. Steer with ← and →."
  (day_number, hours, tip) = each(
    (1, 7, first),
    (2, 7, "Lizards dodge. Swing her tail to turn faster than her feet can."),
    (3, 7, "Leap for dragonflies, and over thickets and boulders."),
    (4, 10, first),
  )

  tab = carry_on(idle_until(time_on(day_number, hours)))
  tab.click("Resume")
  hold_key(tab, "up", 2s)
  expect text_of(tab, ".hint") == tip
}

fn live_text(tab: BrowserTab) -> Text {
  text_of(tab, ".instruments :is([role=status], [aria-live])")
}

// Presses these keys, and gives each new text that a screen reader is told in the next half second.
fn heard_after(tab: BrowserTab, keys: Str) -> List<Text> {
  var texts: List<Text> = [live_text(tab)]
  for key in keys.words() { tab.press(key) }
  for _ in 0..32 {
    wait(16ms)
    if texts.last() != live_text(tab) { texts.push(live_text(tab)) }
  }

  texts[1..]
}

test "a screen reader hears the hint afresh only when more than its time changes" {
  set_time_limit(120s)
  first = "Ember would freeze at 03:16. Try another heading."
  tab = carry_on(idle_until(time_on(5, 13)))
  tab.resize(320, 320)
  tab.click("Resume")
  stand_up(tab)
  tab.set_frame_rate(60)
  expect text_of(tab, ".hint") == first and live_text(tab) == first
  expect heard_after(tab, "z").is_empty()
  expect text_of(tab, ".hint") == "Ember would freeze at 02:56. Try another heading."

  heard = heard_after(tab, "c c")
  expect text_of(tab, ".hint") == "Ember would freeze at 04:41. Go and eat."
  expect heard.size == 1
  expect heard[0].starts_with("Ember would freeze at 04:") and heard[0].ends_with(". Go and eat.")
  expect heard_after(tab, "c") == ["Trim her heading with her tail, then hold ↓ to sit."]
}
