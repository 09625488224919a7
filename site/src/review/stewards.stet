// The review's state. The stewards set to work as soon as a race is over.
import ../background
import ../game/on_screen
import ../game/on_track
import ../rules/race { Race }
import ../rules/review { Note }
import ../rules/turn { Turn }

pub var notes: List<Note> = []
var is_asked_for = false

pub live is_ready = on_screen.winner is not none and @notes.size == on_track.race.turns.size
pub live is_open = @is_asked_for and on_screen.winner is not none

// A review is never of some other race, however the stewards were interrupted.
tested claim if @is_ready { @notes.map(note => note.turn) == on_track.race.turns }

task forget_last_race {
  restart on on_track.race

  @notes = []
  @is_asked_for = false
}

task confer {
  run while on_screen.winner is not none
  restart on on_track.race

  await go_through(on_track.race, note => @notes.push(note))
}

// Reviews a race's turns in order, and hands over each note as soon as it's made.
pub fn go_through(race: Race, receive: fn(Note)) {
  for turn in race.turns { receive(await note_on(turn)) }
}

// The form book asks about this tab's race too, and needn't have it searched twice.
fn note_on(turn: Turn) -> Note {
  if @notes.first_where(note => note.turn == turn) is some(known) { return known }
  await background.run(() => Note(turn))
}

pub fn open() { @is_asked_for = true }
