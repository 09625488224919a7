// Races that have ended, on their way to the shelf. An entry takes a moment to store there, and may
// be refused. Until it's stored the tab keeps it here, so that a reload can't lose it.
import json { Json }
import storage
import ./bell
import ./entry { Entry }
import ./shelf
import ./volume
import ../saved { SavedRace }

data Outbox is Json { entries: List<Entry> = [] }

// The key is an older name for the outbox. It has to stay, since tabs may have entries under it.
live kept = storage.slot("unentered", Outbox {}, area: :tab, shows_notice: false)
live waiting = @kept.value.entries

pub fn enter(race: SavedRace) {
  ended = Entry.of(race, next_moment(), volume.latest())
  @kept.set(Outbox { entries: @waiting + [ended] })
}

// A race comes after those that are in the book, even if the clock has been put back.
fn next_moment() -> Moment {
  moments = shelf.moments() + @waiting.map(other => other.ended)
  latest = moments.max() else return Clock.now()
  max(Clock.now(), latest + 1ms)
}

task deliver {
  run while not @waiting.is_empty()
  restart on @waiting

  for ended in copy @waiting { shelf.add(ended.key(), ended) }
  await until shelf.is_saved
  bell.ring()
  @kept.set(Outbox {})
}
