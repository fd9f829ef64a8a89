import test_tabs
import ../testing/readings { egg_label }
import ../testing/seasons { idle_until, time_on }
import ../testing/tabs { carry_on }

with test_tabs

test "the dial tells a screen reader of a frail egg, and of a lost one" {
  set_time_limit(120s)
  tab = carry_on(idle_until(time_on(4, 12)))
  expect egg_label(tab, "Ember") == "Ember: 24°, resting, 35% grown, frail"
  expect egg_label(tab, "Amber") == "Amber: lost"
}
