// The ways to open the page.
import test_tabs { BrowserTab, css, open_blank_tab, wait }
import ../keeping
import ../rules/season { Season }
import ./seasons { text_for }

// The nest is drawn at about twice its size in this window.
const laptop = (1000, 660)

// A tab that hasn't loaded the page yet. Tabs of the same `browser` share what it keeps.
pub fn new_tab(
  size: (Int, Int) = laptop,
  frame_rate: Int = 4,
  has_touch: Bool = false,
  browser: Str = "tab",
) -> BrowserTab {
  tab = open_blank_tab(browser: browser)
  if has_touch { tab.add_touch_screen() }
  tab.resize(size.0, size.1)
  tab.set_frame_rate(frame_rate)
  tab
}

pub fn begin_in(tab: BrowserTab, scrub: Int) {
  tab.visit("/?scrub={scrub}")
  tab.click("Begin the season")
}

// A season in scrub 1 that's ready to play.
pub fn start_season(frame_rate: Int = 20) -> BrowserTab {
  tab = new_tab(frame_rate: frame_rate)
  begin_in(tab, 1)
  wait(500ms)
  tab
}

pub fn start_on_phone(size: (Int, Int) = (390, 760)) -> BrowserTab {
  tab = new_tab(size: size, frame_rate: 20, has_touch: true)
  tab.visit("/?scrub=1")
  wait(200ms)
  expect not tab.overflows_horizontally(css(".title"))
  tab.tap("Begin the season")
  tab
}

// The title, in a browser that has kept this text as its season.
pub fn open_with_kept(
  text: Str,
  frame_rate: Int = 4,
  has_touch: Bool = false,
  browser: Str = "tab",
) -> BrowserTab {
  tab = new_tab(frame_rate: frame_rate, has_touch: has_touch, browser: browser)
  tab.visit("/?scrub=1")
  tab.store(:unsent, keeping.key, text)
  tab.reload()
  tab
}

// A kept season, carried on and still paused.
pub fn carry_on(game: Season, has_touch: Bool = false) -> BrowserTab {
  tab = open_with_kept(text_for(game), has_touch: has_touch)
  tab.click("Carry on")
  wait(250ms)
  tab
}

// The record of a season that was over when it was kept as this text.
pub fn open_record(text: Str, has_touch: Bool = false, browser: Str = "tab") -> BrowserTab {
  tab = open_with_kept(text, has_touch: has_touch, browser: browser)
  tab.click("See the last record")
  tab
}
