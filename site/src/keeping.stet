// The one season that the browser keeps, for all its tabs.
import page
import ./rules/kept { Kept }

pub const key = "season"

// A browser that's killed can lose a minute of what's in any other area.
const area = page.StorageArea.unsent

// Two tabs can play the very same season, so it takes a count of the keeps to tell theirs apart.
const count_key = "keeps"

data Keep { text: Text?, count: Int }

// What was kept when this tab last kept a season or carried one on.
var own_keep: Keep? = none

pub type Found = nothing | unreadable | readable(Kept)

pub fn find() -> Found {
  text = Storage.get(area, key) else return :nothing
  :readable(Kept.read(text) else return :unreadable)
}

fn last_keep() -> Keep {
  Keep { text: Storage.get(area, key), count: Storage.get(:local, count_key)?.to_int() else 0 }
}

// Makes the kept season this tab's own, until another tab is played.
pub fn adopt() { @own_keep = last_keep() }

// If storage is full, whatever was last kept stays, and the game goes on.
pub fn keep(kept: Kept) {
  if not Storage.set(area, key, kept.text()) { return }
  _ = Storage.set(:local, count_key, "{last_keep().count +% 1}")
  adopt()
}

pub fn forget_own() {
  if @own_keep == last_keep() { _ = Storage.set(area, key, none) }
}
