import random
import test_tabs { BrowserTab, becomes_true, css, role, wait }
import ./rules/calendar { day, hour }
import ./rules/ring
import ./rules/season { Season }
import ./testing/playing { hold_key, stand_up }
import ./testing/readings { egg_label, heading, is_paused, kept_in, text_of }
import ./testing/seasons { play_until, text_for, with_thief_prying }
import ./testing/tabs { begin_in, new_tab, open_with_kept, start_season }

with test_tabs

// The title's buttons, and what it says of the kept season.
fn offers(tab: BrowserTab) -> Text {
  text_of(tab, ".start :is(span, small, p, button:not(:has(span)))")
}

// All that the panels show, with the dial's reading of each egg and her heading.
fn readings(tab: BrowserTab) -> List<Text> {
  ring.names.map(name => egg_label(tab, name))
    + [text_of(tab, ".instruments .panel"), "{heading(tab)}°"]
}

fn on_day_two() -> Text { text_for(play_until(game => game.now == day + hour)) }

test "a first visit offers only a new season, and so does one after she never got up" {
  set_time_limit(120s)
  tab = start_season()
  tab.press("p")
  tab.reload()
  expect offers(tab) == "Begin the season" and tab.is_focused("Begin the season")
}

test "a season is carried on paused, as it was left, and her borrowed turn is still paid back" {
  set_time_limit(120s)
  tab = start_season()
  stand_up(tab)
  tab.key_down("e")
  wait(1s)
  hold_key(tab, "down", 100ms)
  tab.key_up("e")
  wait(5s)
  tab.press("p")
  (time, before) = (text_of(tab, ".almanac h2"), readings(tab))

  tab.reload()
  tab.set_frame_rate(4)
  wait(1m)
  expect time == "Day 1, 11:28"
  expect offers(tab) == "Carry on | Scrub no. 1, {time} | Begin the season"
  expect tab.is_focused("Carry on") and tab.browser_messages().is_empty()
  tab.click("Carry on")
  wait(2s)
  expect is_paused(tab) and readings(tab) == before
  expect text_of(tab, ".debt") == "Borrowed 36° right"

  tab.click("Resume")
  stand_up(tab)
  wait(500ms)
  expect text_of(tab, ".debt") == "Tail straight"
  expect heading(tab) == 0
}

type Crisis = in_midair | while_prying
type Break = leaving | reloading | closing

// The season a little after a break at that moment, and the record that it ends with.
fn after_break(moment: Crisis, break_by: Break) -> (Text, Text, Text) {
  browser = "{moment.name} {break_by.name}"
  text = text_for(if moment == :in_midair { Season(1) } else { with_thief_prying() })
  var tab = open_with_kept(text, frame_rate: 20, browser: browser)
  tab.resize(320, 320)
  if moment == :in_midair {
    tab.click("Begin the season")
    tab.key_down("up")
    wait(1800ms)
    tab.key_down("right")
    wait(200ms)
    tab.key_down("e")
    tab.press("space")
  } else {
    tab.click("Carry on")
    tab.press("p")
  }

  wait(250ms)
  match break_by {
    :leaving => {
      tab.hide()
      wait(1s)
      tab.show()
    }
    :reloading => tab.reload()
    :closing => {
      tab.close()
      tab = new_tab(size: (320, 320), frame_rate: 20, browser: browser)
      tab.visit("/?scrub=5")
    }
  }

  if break_by != :leaving { tab.click("Carry on") }
  left = kept_in(tab)
  expect if moment == :in_midair {
    left.mother.is_airborne() and left.mother.balance.spin > 0 and left.mother.balance.curl > 800
  } else {
    left.thief?.errand == :prying(35)
  }

  tab.press("p")
  wait(1s)
  tab.press("p")
  soon_after = tab.stored(:unsent, key) else ""
  tab.set_frame_rate(4)
  tab.press("p")
  expect becomes_true(10m, () => tab.count(css(".ending")) == 1)
  outcome = (soon_after, tab.screen().cut('\n').1 else "", charts(tab))
  tab.close()
  outcome
}

fn charts(tab: BrowserTab) -> Text {
  List
    .filled_by(12, slot => {
      tab.attribute(css("tbody tr:nth-of-type({slot + 1}) polyline"), "points") else ""
    })
    .join("\n")
}

// What each night's plan says of its eggs.
fn plan_labels(tab: BrowserTab) -> List<Text> {
  List.filled_by(tab.count(css("figure")), index => {
    tab.attribute(css("figure:nth-of-type({index + 1}) svg"), "aria-label") else ""
  })
}

test "after a reload or a closed tab, a season goes just as it does after leaving the window" {
  set_time_limit(10m)
  (moment, break_by) = each((Crisis.in_midair, Break.reloading), (:while_prying, :closing))
  expect after_break(moment, break_by) == after_break(moment, :leaving)
}

test "what's kept is never two seconds behind the play, so a crash can't lose more" {
  set_time_limit(120s)
  tab = start_season()
  tab.press("up")
  wait(50ms)
  expect kept_in(tab).has_begun
  tab.press("down")
  for minutes in 15..=300 by 15 {
    wait(250ms)
    expect minutes - 120 < kept_in(tab).now <= minutes + 1
  }
}

test "a season that's over is offered as its record, which is the same as before" {
  set_time_limit(10m)
  tab = start_season(frame_rate: 4)
  tab.resize(320, 320)
  stand_up(tab)
  tab.press("down")
  expect becomes_true(3m, () => tab.count(css(".ending")) == 1)
  expect text_of(tab, ".tally li") == "0 hatched | 0 waiting | 12 lost"
  before = (tab.screen(), charts(tab), plan_labels(tab))
  expect before.2.size == 6 and before.2[3].starts_with("Amber lost, Basil lost, Clay 100% covered")
  tab.reload()
  expect offers(tab) == "See the last record | Scrub no. 1, Night 6, 06:00 | Begin the season"
  tab.click("See the last record")
  expect (tab.screen(), charts(tab), plan_labels(tab)) == before

  // It stays until she gets up in another.
  tab.click("New season")
  wait(3s)
  tab.reload()
  expect tab.is_visible("See the last record")
}

// The season has opened, and the clock has waited this long for her to get up.
fn left_waiting(time: Duration) -> BrowserTab {
  tab = start_season(frame_rate: 4)
  tab.resize(320, 320)
  wait(time)
  tab
}

test "a season carries on after a long wait before she got up" {
  set_time_limit(10m)
  tab = left_waiting(12m + 5s)
  tab.press("up")
  wait(5s)
  tab.press("p")
  tab.reload()
  expect offers(tab) == "Carry on | Scrub no. 1, Day 1, 07:15 | Begin the season"
}

test "a record is kept after a long wait before she got up" {
  set_time_limit(10m)
  tab = left_waiting(10m)
  stand_up(tab)
  tab.press("down")
  expect becomes_true(3m, () => tab.count(css(".ending")) == 1)
  expect text_of(tab, ".summary") == "0 of 12 hatched, after 0 meals and 0 returns to the nest."
  before = (tab.screen(), charts(tab), plan_labels(tab))
  tab.reload()
  expect offers(tab).starts_with("See the last record")
  tab.click("See the last record")
  expect (tab.screen(), charts(tab), plan_labels(tab)) == before
}

test "a new season replaces the kept one only when she gets up, whatever the address" {
  set_time_limit(120s)
  tab = open_with_kept(on_day_two())
  begin_in(tab, 7)
  wait(3s)
  expect text_of(tab, ".almanac h2") == "Day 1, 06:00"
  tab.reload()
  expect offers(tab) == "Carry on | Scrub no. 1, Day 2, 07:00 | Begin the season"
  tab.click("Begin the season")
  stand_up(tab)
  tab.reload()
  expect offers(tab) == "Carry on | Scrub no. 7, Day 1, 06:07 | Begin the season"
}

test "of two tabs, the one that was played last is kept, whichever is closed last" {
  set_time_limit(120s)
  (first, second, watcher) = (start_season(), new_tab(), new_tab())
  watcher.visit("/")
  stand_up(first)
  first.hide()
  expect offers(watcher) == "Carry on | Scrub no. 1, Day 1, 06:07 | Begin the season"

  begin_in(second, 7)
  stand_up(second)
  second.press("p")
  first.show()
  first.hide()
  expect text_of(watcher, "#kept") == "Scrub no. 7, Day 1, 06:07"

  first.show()
  first.click("Resume")
  wait(500ms)
  first.close()
  second.close()
  expect text_of(watcher, "#kept") == "Scrub no. 1, Day 1, 06:15"
}

test "a title that missed another tab's play still carries on the newest season" {
  set_time_limit(120s)
  tab = open_with_kept(text_for(play_until(game => game.has_begun)))
  tab.store(:unsent, key, on_day_two(), is_heard: false)
  tab.click("Carry on")
  expect text_of(tab, ".almanac h2") == "Day 2, 07:00"
}

test "a kept season that's damaged or impossible is owned up to, and harms nothing else" {
  set_time_limit(120s)
  text = on_day_two()
  tab = open_with_kept(
    each(text.first_bytes(text.size / 2), text.replace(`"meals":`, `"meals":-`), "")
  )
  tab.store(:local, "best", "7")
  tab.store(:local, "muted", "true")
  tab.reload()
  expect offers(tab) == "Your last season couldn’t be read. | Begin the season"
  tab.click("Begin the season")
  stand_up(tab)
  expect text_of(tab, ".almanac h2") == "Day 1, 06:07" and kept_in(tab).has_begun
  expect tab.stored(:local, "best") == "7" and tab.stored(:local, "muted") == "true"
}

test "with storage full the game plays on, and what was kept stays" {
  set_time_limit(120s)
  tab = open_with_kept(text_for(play_until(game => game.now == hour)))
  tab.store(:local, "best", "7")
  tab.store(:local, "muted", "true")
  tab.set_storage_full(true)
  tab.click("Carry on")
  tab.click("Resume")
  wait(8s)
  expect text_of(tab, ".almanac h2") == "Day 1, 09:00" and tab.count(role(:alert)) == 0
  tab.reload()
  expect offers(tab).starts_with("Carry on | Scrub no. 1, Day 1, ")
  expect tab.stored(:local, "best") == "7" and tab.stored(:local, "muted") == "true"
}

test "starting over asks first, and declining goes back to the pause menu" {
  set_time_limit(120s)
  text = on_day_two()
  tab = open_with_kept(text)
  tab.click("Carry on")
  before = tab.screen()
  for key_name in ["escape", "enter", "space"] {
    tab.click("Start over")
    expect tab.is_focused("Keep this season")
    tab.key_down(key_name)
    if key_name == "escape" { tab.key_repeat(key_name) }
    tab.key_up(key_name)
    wait(1s)
    expect is_paused(tab) and tab.screen() == before
    expect tab.stored(:unsent, key) == text
  }
}

test "agreeing to start over forgets the kept season" {
  set_time_limit(120s)
  tab = open_with_kept(on_day_two())
  tab.click("Carry on")
  tab.click("Resume")
  wait(500ms)
  tab.press("p")
  tab.click("Start over")
  tab.click("Yes, start over")
  wait(2s)
  expect text_of(tab, ".almanac h2") == "Day 1, 06:00" and tab.is_focused(css("main"))
  tab.reload()
  wait(2s)
  expect offers(tab) == "Begin the season"
}

test "before she has got up, starting over neither asks nor forgets an earlier season" {
  set_time_limit(120s)
  tab = open_with_kept(on_day_two())
  tab.click("Begin the season")
  tab.press("p")
  tab.click("Start over")
  expect tab.count(role(:dialog)) == 0
  tab.reload()
  expect offers(tab) == "Carry on | Scrub no. 1, Day 2, 07:00 | Begin the season"
}

const small_phone = (320, 568)

fn play_a_moment(tab: BrowserTab) {
  stand_up(tab)
  tab.press("p")
}

fn agree_to_start_over(tab: BrowserTab) {
  tab.click("Start over")
  tab.click("Yes, start over")
}

test "starting over spares a season that another tab has played since, even the very same one" {
  set_time_limit(120s)
  scrub = each(7, 1)
  (first, second) = (new_tab(size: small_phone), new_tab(size: small_phone))
  begin_in(first, 1)
  play_a_moment(first)
  own = first.stored(:unsent, key)
  begin_in(second, scrub)
  play_a_moment(second)
  expect (second.stored(:unsent, key) == own) == (scrub == 1)
  second.close()
  agree_to_start_over(first)
  first.reload()
  expect offers(first).starts_with("Carry on | Scrub no. {scrub}, Day 1, ")
}

test "starting over forgets a season that was carried on and not resumed" {
  set_time_limit(120s)
  tab = start_season()
  play_a_moment(tab)
  tab.reload()
  tab.click("Carry on")
  agree_to_start_over(tab)
  tab.reload()
  expect offers(tab) == "Begin the season"
}

test "with storage full, starting over still forgets the season that was carried on" {
  set_time_limit(120s)
  tab = open_with_kept(on_day_two())
  tab.set_storage_full(true)
  tab.click("Carry on")
  tab.click("Resume")
  wait(8s)
  tab.press("p")
  agree_to_start_over(tab)
  expect tab.stored(:unsent, key) is none
}

type Deed = plays | begins_again | carries_on | starts_over

// `is_latest` is whether no other tab has been played since this one was played or carried on.
data Player { has_begun: Bool = false, is_latest: Bool = false }

test "whatever two tabs do, only a play replaces the season, and only its own tab forgets it" {
  set_time_limit(10m)
  var rng = random.new(each(1, 2))
  tabs = [new_tab(size: small_phone), new_tab(size: small_phone)]
  for tab in tabs {
    begin_in(tab, 1)
    tab.press("p")
  }

  // Each deed leaves its tab paused.
  var players = [Player {}, Player {}], right: Text? = none, spared = 0, forgotten = 0
  deeds = [Deed.plays, :plays, :plays, :begins_again, :carries_on, :starts_over, :starts_over]
  for step in 0..50 {
    (which, deed) = (rng.below(2), deeds[rng.below(deeds.size)])
    tab = tabs[which]
    match deed {
      :plays => {
        tab.press("p")
        play_a_moment(tab)
        players[which] = Player { has_begun: true, is_latest: true }
        players[1 - which].is_latest = false
        right = tab.stored(:unsent, key)
        expect calendar.date(kept_in(tab).now) == text_of(tab, ".almanac h2")
      }
      :begins_again => {
        begin_in(tab, 1)
        tab.press("p")
        players[which] = Player {}
      }
      :carries_on if right is not none => {
        tab.reload()
        tab.click("Carry on")
        players[which] = Player { has_begun: true, is_latest: true }
      }
      :starts_over if players[which].has_begun => {
        agree_to_start_over(tab)
        tab.press("p")
        if players[which].is_latest {
          (right, forgotten) = (none, forgotten + 1)
        } else {
          spared += 1
        }

        players[which] = Player {}
      }
      else => {}
    }

    wait(750ms)
    expect (step, deed, tab.stored(:unsent, key) == right) == (step, deed, true)
  }

  expect spared > 0 and forgotten > 0
}
