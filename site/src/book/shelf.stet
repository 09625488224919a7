// Where the form book is kept. Each race is a record of its own, so tabs can't undo each other.
import storage
import ./entry { Entry, Findings }
import ./listing
import ./volume
import ../rules/race { Race }

pub const records_name = "form-book"

live entries = storage.records<Entry>(records_name, shows_notice: false)

pub live lines = listing.lines(@entries.all, volume.heard)

// How many entries can't be read, or break the rules.
pub live left_out = @entries.unreadable.size
  + @entries.all.count((_, stored) => not stored.is_cleared(volume.heard))
  - @lines.size

pub live is_loading = @entries.is_loading
pub live is_saved = @entries.is_saved
pub live is_unavailable = @entries.is_unavailable
pub live has_failed = @entries.has_failed

pub fn has(key: Str) -> Bool { @entries.all.has(key) }

pub fn race(key: Str) -> Race? { @entries.all.get(key)?.race() }

// When each of the stored races ended.
pub fn moments() -> List<Moment> { @entries.all.map((_, stored) => stored.ended) }

// Does nothing if the race is already here, or if the book has been cleared since it ended.
pub fn add(key: Str, ended: Entry) {
  if not has(key) and not ended.is_cleared(volume.latest()) { @entries.set(key, ended) }
}

pub fn record(key: Str, findings: Findings) {
  @entries.change(key, stored => stored.findings = findings)
}

// Returns false, and changes nothing, if the browser won't store the new volume.
pub fn clear() -> Bool {
  if not volume.begin_next() { return false }
  for key in @entries.all.keys() + @entries.unreadable { @entries.remove(key) }
  true
}
