// The one season that the browser keeps for all its tabs: when it's written, and whose it is.
import page
import ./rules/runner { ticks_per_second }
import ./rules/season { Season }
import ./rules/snapshot { Snapshot }

pub const key = "season"

// A browser that's killed can lose a minute of what's in any other area.
const area = page.StorageArea.unsent

// Two tabs can play the very same season, so it takes a count of the writes to tell theirs apart.
const count_key = "keeps"

// Tells one write from any other.
data Stamp { text: Text?, count: Int }

// The write that this tab last made, or carried on from.
var own_stamp: Stamp? = none

// How many ticks this tab has played since it last wrote its season.
var unwritten_ticks = 0

pub type Found = nothing | unreadable | readable(Snapshot)

pub fn find() -> Found {
  text = Storage.get(area, key) else return :nothing
  :readable(Snapshot.read(text) else return :unreadable)
}

// A tick has been played. A season is written as she first gets up, as it ends, and every second in
// between.
pub fn note_tick(scrub_number: Int, game: Season, had_begun: Bool) {
  if not game.has_begun { return }
  @unwritten_ticks += 1
  is_due = not had_begun or game.is_over() or @unwritten_ticks >= ticks_per_second
  if is_due { catch_up(scrub_number, game) }
}

// Writes the season, unless this tab hasn't been played since it last did, for another may have
// been. If storage is full, whatever was last kept stays, and the game goes on.
pub fn catch_up(scrub_number: Int, game: Season) {
  if @unwritten_ticks == 0 { return }
  @unwritten_ticks = 0
  if not Storage.set(area, key, Snapshot { scrub_number, season: game }.text()) { return }
  _ = Storage.set(:local, count_key, "{latest_stamp().count +% 1}")
  adopt()
}

// Makes the kept season this tab's own, until another tab is played.
pub fn adopt() { @own_stamp = latest_stamp() }

pub fn forget_own() {
  if @own_stamp == latest_stamp() { _ = Storage.set(area, key, none) }
}

fn latest_stamp() -> Stamp {
  Stamp { text: Storage.get(area, key), count: Storage.get(:local, count_key)?.to_int() else 0 }
}
