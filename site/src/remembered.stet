// The one dive that the browser remembers, which all its tabs share.
import json
import storage
import ./rules/remembered_dive { RememberedDive }

const storage_key = "dive"

// This is only read, since a slot goes on showing a value that it failed to save.
live slot = storage.slot<RememberedDive?>(storage_key, none)

pub live dive = @slot.value

// If the browser can't save it, it remembers no dive, and the game goes on without a word about it.
pub fn save(passed: RememberedDive) -> Bool {
  claim result or Storage.set(key: storage_key, value: none) called

  is_saved = Storage.set(:local, storage_key, json.encode(passed))
  if not is_saved { _ = forget() }
  is_saved
}

// Removes `own` from the browser, so that no other page can have it. Returns false if it had gone.
pub fn use_up(own: RememberedDive) -> Bool {
  claim result == (Storage.set(key: storage_key, value: none) returned true)
  claim before Storage.set(_, _, _) {
    last Storage.get(key: storage_key) returned some(text)
      and json.try_decode<RememberedDive>(text) == own
  }

  // `dive` can be behind, since a tab that's frozen hears of no saves.
  saved = Storage.get(:local, storage_key) else return false
  json.try_decode<RememberedDive>(saved) == own and forget()
}

// This needs no room, so it works when storage is full.
fn forget() -> Bool { Storage.set(:local, storage_key, none) }
