// Which volume of the form book is the current one. Clearing the book begins the next.
//
// A tab hears a little late that another has cleared the book. So the page draws from `heard`,
// which catches up by itself, and whatever stores anything asks for `latest()`.
import json
import storage
import ./entry { Volume }

const storage_key = "form-book-volume"

live kept = storage.slot<Volume>(storage_key, 0)

pub live heard = @kept.value

pub fn latest() -> Volume {
  stored = json.try_decode<Volume>(Storage.get(:local, storage_key) else "") else return @heard
  max(stored, @heard)
}

// Returns false, and changes nothing, if the browser won't store it.
pub fn begin_next() -> Bool {
  // Workaround: the slot's own `set` keeps a value that the browser refused, and this tab would
  // then hide the others' races. Written this way, the slot only hears of a volume that was stored.
  Storage.set(:local, storage_key, json.encode(latest() + 1))
}
