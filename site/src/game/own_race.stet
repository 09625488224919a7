// The tab's own race, as opposed to a practice. It's the only kind that the form book is given.
import page
import storage
import ../book/outbox
import ../rules/rival { Rival }
import ../saved { SavedRace }

// Each tab keeps its own, so that two tabs never spin for the same turn.
live kept = storage.slot("race", SavedRace {}, area: :tab)

// These follow what's kept, since Back can revive this page after another visit has raced on.
pub live saved = @kept.value
pub live race = @saved.replay()

// It's over with its last spin, even while that's still being shown.
live is_over = @race.field.winner() is not none
pub live is_under_way = not @is_over and not @race.turns.is_empty()

fn save(latest: SavedRace) { @kept.set(latest) }

// Gives up the race if it's under way.
pub fn start_afresh(against: Rival) {
  if @is_under_way { outbox.enter(@saved) }
  save(SavedRace { rival: against, id: page.uuid() })
}

pub fn advance_to(longer: SavedRace) {
  save(longer)
  if longer.replay().field.winner() is not none { outbox.enter(longer) }
}

// A race has no id if the tab is new, or if it was saved before there was a form book.
task adopt {
  run while @saved.id.is_empty()

  claim before save(named) {
    named.rival == old @saved.rival and named.turns == old @saved.turns
  }

  give_id()
  enter_finished_old_save()
}

// The id is saved at once, since a duplicated tab only has what's stored.
fn give_id() { save(SavedRace { ..@saved, id: page.uuid() }) }

fn enter_finished_old_save() {
  // If its id wasn't kept, each reload would enter it under another.
  if @is_over and not @kept.has_failed { outbox.enter(@saved) }
}
