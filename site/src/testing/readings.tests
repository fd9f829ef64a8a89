// Reads the page's panels, its record and the season that it has kept.
import test_tabs { BrowserTab, css }
import ../keeping
import ../rules/kept { Kept }
import ../rules/season { Season }

pub fn text_of(tab: BrowserTab, selector: Str) -> Text { tab.texts(css(selector)).join(" | ") }

pub fn kept_in(tab: BrowserTab) -> Season {
  Kept.read(tab.stored(:unsent, keeping.key) else "")?.season else panic("no season is kept")
}

// A pause keeps the season as it stands, and makes no difference to her.
pub fn season_in(tab: BrowserTab) -> Season {
  tab.press("p")
  game = kept_in(tab)
  tab.press("p")
  game
}
