// Where the form book is kept. Each race is a record of its own, so tabs can't undo each other.
import json { Json }
import storage
import ./bell
import ./entry { Entry, Findings, Volume }
import ./listing
import ../rules/race { Race }
import ../saved { SavedRace }

const records_name = "form-book"
const volume_key = "form-book-volume"

live entries = storage.records<Entry>(records_name, shows_notice: false)
live volume = storage.slot<Volume>(volume_key, 0)

pub live is_loading = @entries.is_loading
pub live lines = listing.lines(@entries.all, @volume.value)

// How many entries can't be read, or break the rules.
pub live left_out = @entries.unreadable.size
  + @entries.all.count((_, stored) => not stored.is_cleared(@volume.value))
  - @lines.size

pub live is_unavailable = @entries.is_unavailable
pub live has_failed = @entries.has_failed

pub fn race(key: Str) -> Race? { @entries.all.get(key)?.race() }

pub fn record(key: Str, findings: Findings) {
  @entries.change(key, stored => stored.findings = findings)
}

// A record takes a moment to store. Until then the tab keeps it, so that a reload can't lose it.
data Outbox is Json { entries: List<Entry> = [] }

live outbox = storage.slot("unentered", Outbox {}, area: :tab, shows_notice: false)

pub fn enter(race: SavedRace) {
  ended = Entry.of(race, next_moment(), latest_volume())
  @outbox.set(Outbox { entries: @outbox.value.entries + [ended] })
}

// This tab may not have heard yet that another has cleared the book.
fn latest_volume() -> Volume {
  stored =
    json.try_decode<Volume>(Storage.get(:local, volume_key) else "") else return @volume.value
  max(stored, @volume.value)
}

// A race comes after those that are in the book, even if the clock has been put back.
fn next_moment() -> Moment {
  stored = @entries.all.map((_, other) => other.ended)
  waiting = @outbox.value.entries.map(other => other.ended)
  latest = (stored + waiting).max() else return Clock.now()
  max(Clock.now(), latest + 1ms)
}

task empty_outbox {
  run while not @outbox.value.entries.is_empty()
  restart on @outbox.value

  for waiting in copy @outbox.value.entries {
    if waiting.is_cleared(@volume.value) or @entries.all.has(waiting.key()) { continue }
    @entries.set(waiting.key(), waiting)
  }

  await until @entries.is_saved
  bell.ring()
  @outbox.set(Outbox {})
}

// Records hear of another tab's by way of local storage, so they miss any that are stored while
// that's full. This gives them a moment, and then takes in what they missed.
task catch_up {
  run while bell.rings > 0
  restart on bell.rings

  await sleep(250ms)
  await until not @entries.is_loading
  files = await Storage.files("{records_name}/") else return
  for (path, file) in files {
    key = path[records_name.size + 1..]
    if @entries.all.has(key) { continue }
    missed = json.try_decode<Entry>(await Files.read_text(file) else "") else continue
    if not missed.is_cleared(latest_volume()) { @entries.set(key, missed) }
  }
}

// Returns false, and changes nothing, if the browser won't store the new volume.
pub fn clear() -> Bool {
  // The slot would keep a volume that was refused, and this tab would then hide the others' races.
  if not Storage.set(:local, volume_key, json.encode(latest_volume() + 1)) { return false }
  for key in @entries.all.keys() + @entries.unreadable { @entries.remove(key) }
  true
}
