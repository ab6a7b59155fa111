// How much room a save takes in the browser's storage, and whether there's that much. Room is
// counted in characters.
import storage

const trial_key = "room"

// This is written only to see whether it fits. If it doesn't, its slot tells the person.
live trial_slot = storage.slot(trial_key, "")

// It takes none to replace a text with a shorter one. But a slot first copies a text that it can't
// read to another key.
pub fn room_to_write(key: Str, text: Str, is_unreadable: Bool) -> Int {
  stored = Storage.get(:local, key) else return key.size + text.size
  copied = if is_unreadable { "{key}.unread".size + stored.size } else { 0 }
  copied + max(text.size - stored.size, 0)
}

pub fn has_room_for(size: Int) -> Bool {
  // After a failure, any write that fits takes the slot's notice away.
  if size > 0 or @trial_slot.has_failed {
    @trial_slot.set(" ".repeat(size))
    _ = Storage.set(:local, trial_key, none)
  }

  size == 0 or not @trial_slot.has_failed
}
