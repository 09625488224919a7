// Has the stewards review the book's races, newest first. So as not to slow a race, that's only
// while the book is open, or once they've finished with this tab's own.
import ./book
import ./entry { Findings }
import ./shelf
import ../review/stewards
import ../rules/review { Note }

live next_key = shelf.lines.last_where(race => race.line.tally is none)?.line.key
live next_race = @next_key.map(key => shelf.race(key)) else none

task review_next_race {
  run while (book.is_open or stewards.is_ready) and @next_key is not none
  restart on @next_key, @next_race

  (some(key), some(race)) = (@next_key, @next_race) else panic("a listed race can be read")
  var notes = List<Note>()
  await stewards.go_through(race, note => notes.push(note))
  shelf.record(key, Findings.of(notes))
}
