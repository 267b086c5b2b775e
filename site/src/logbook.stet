// The one dive that the browser remembers, which all its tabs share.
import json
import storage
import ./rules/bookmark { Bookmark }

const storage_key = "dive"

// This is only read, since a slot goes on showing a value that it failed to save.
live slot = storage.slot<Bookmark?>(storage_key, none)

pub live kept = @slot.value

// `kept` can be behind, since a tab that's frozen or that Back has brought back hears of no saves.
pub fn latest() -> Bookmark? {
  @slot.read_again()
  @slot.value
}

// If the browser can't keep this dive, it keeps none, and the game goes on without a word about it.
pub fn keep(mark: Bookmark) -> ignorable Bool {
  is_saved = Storage.set(:local, storage_key, json.encode(mark))
  if not is_saved { forget() }
  is_saved
}

// This needs no room, so it works when storage is full.
pub fn forget() -> ignorable Bool { Storage.set(:local, storage_key, none) }
