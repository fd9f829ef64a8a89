// The one season that the browser keeps, for all its tabs.
import page
import ./rules/kept { Kept }

pub const key = "season"

// A browser that's killed can lose a minute of what's in any other area.
const area = page.StorageArea.unsent

pub type Found = nothing | unreadable | readable(Kept)

pub fn find() -> Found {
  text = Storage.get(area, key) else return :nothing
  :readable(Kept.read(text) else return :unreadable)
}

// If storage is full, whatever was last kept stays, and the game goes on.
pub fn keep(kept: Kept) { _ = Storage.set(area, key, kept.text()) }

pub fn forget() { _ = Storage.set(area, key, none) }
