// Reads the page's panels, its record and the season that it has kept.
import test_tabs { BrowserTab, css, role }
import ../keeping
import ../rules/season { Season }
import ../rules/snapshot { Snapshot }

pub fn text_of(tab: BrowserTab, selector: Str) -> Text { tab.texts(css(selector)).join(" | ") }

// Her heading in whole degrees, on the dial or on one of the record's plans.
pub fn heading(tab: BrowserTab, plan: Str = ".dial") -> Int {
  transform = tab.attribute(css("{plan} .beak"), "transform") else ""
  transform.strip_prefix("rotate(")?.strip_suffix(")")?.to_int() else panic("it has no heading")
}

// What the dial tells a screen reader of an egg.
pub fn egg_label(tab: BrowserTab, name: Str) -> Text {
  tab.attribute(css(".egg[aria-label^={name}]"), "aria-label") else ""
}

pub fn is_paused(tab: BrowserTab) -> Bool { tab.is_visible(role(:dialog, "Paused")) }

// The Sound button and the browser's kept setting have to agree.
pub fn is_muted(tab: BrowserTab) -> Bool {
  is_kept_muted = tab.stored(:local, "muted") == "true"
  expect tab.attribute(css("[aria-label=Sound]"), "aria-pressed") == "{not is_kept_muted}"
  is_kept_muted
}

pub data Switches { is_paused: Bool, is_muted: Bool }

pub fn switches(tab: BrowserTab) -> Switches {
  Switches { is_paused: is_paused(tab), is_muted: is_muted(tab) }
}

pub fn kept_in(tab: BrowserTab) -> Season {
  Snapshot.read(tab.stored(:unsent, keeping.key) else "")?.season else panic("no season is kept")
}

// A pause keeps the season as it stands, and makes no difference to her.
pub fn season_in(tab: BrowserTab) -> Season {
  tab.press("p")
  game = kept_in(tab)
  tab.press("p")
  game
}
