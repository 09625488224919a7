// A race as the form book keeps it.
import crc
import json { Json }
import ./tally { Tally }
import ../rules/move { orders }
import ../rules/race { Race }
import ../rules/review { Note }
import ../rules/rival { Rival }
import ../rules/turn { Turn }
import ../saved { SavedRace, SavedTurn, a_saved_race_comes_back }

// Clearing the book begins a new volume. A race belongs to the one in which it ended, so no tab
// can bring it back by storing it late.
pub type Volume = Int where it >= 0

pub data Entry is Json {
  id: Text,
  rival: Rival,
  turns: List<SavedTurn>,
  ended: Moment,
  volume: Volume,
  findings: Findings? = none,
}

pub fn Entry.of(saved: SavedRace, ended: Moment, volume: Volume) -> Entry {
  claim result.id == saved.id and result.rival == saved.rival and result.volume == volume

  // If a saved turn breaks the rules, the race was taken up from just before it.
  turns = SavedRace.of(saved.rival, saved.replay()).turns
  Entry { id: saved.id, rival: saved.rival, turns, ended, volume }
}

pub fn Entry.is_cleared(self, current: Volume) -> Bool { @volume < current }

fn Entry.replay(self) -> Race { SavedRace { turns: @turns }.replay() }

// Returns none if there are no turns, or if any of them breaks the rules.
pub fn Entry.race(self) -> Race? {
  claim if SavedRace { turns: @turns }.replay() returns race {
    result == if 0 < race.turns.size == @turns.size { some(race) } else { none }
  }

  race = @replay()
  if 0 < race.turns.size == @turns.size { race } else { none }
}

// Any race with a turn can be read back from its entry, just as it was run.
pub proof fn an_entry_holds_its_race(saved: SavedRace, ended: Moment, volume: Volume) {
  claim if saved.replay() returns run and not run.turns.is_empty() {
    if Entry.of(saved, ended, volume) returns made {
      if made.race() returns read_back { read_back == some(run) }
    }
  } by {
    if saved.replay() returns run { a_saved_race_comes_back(:jack, run) }
  }
}

// A duplicated tab has the same id, so its race shares this key until their turns differ.
pub fn Entry.key(self) -> Text { "{@volume}.{@id}.{shorthand(@replay().turns)}" }

fn shorthand(turns: [Turn]) -> Text { turns.map(turn => in_short(turn)).join("") }

fn in_short(turn: Turn) -> Text {
  move = turn.decision.move
  order = orders.find(move.order) else panic("every order is listed")

  // With no risk the wheel isn't shown, so its slot doesn't make another turn.
  slot = if turn.decision.risk() == 0 { 0 } else { turn.slot }
  "{Int(move.runner)}{order}{slot.zero_pad(2)}"
}

// A review takes too long to repeat for every row, so its figures are kept. The seal ties them to
// their turns, and if either is damaged the race is reviewed again.
pub type Findings { tally: Tally, seal: u32 }

pub Findings is Json

// Raise this whenever the grading changes, so that every race is reviewed again.
const grading_edition = 1

fn seal_on(turns: [Turn], tally: Tally) -> u32 {
  crc.crc32(0, "{grading_edition} {shorthand(turns)} {json.encode(tally)}")
}

pub fn Findings.of(notes: [Note]) -> Findings {
  tally = Tally.of(notes)
  Findings { tally, seal: seal_on(notes.map(note => note.turn), tally) }
}

pub fn Findings.tally_for(self, race: Race) -> Tally? {
  if @seal == seal_on(race.turns, @tally) { @tally } else { none }
}

// Findings that are kept give their race the figures of its own review.
pub proof fn findings_keep_the_review(notes: List<Note>, race: Race) {
  require notes.map(note => note.turn) == race.turns
  claim if Findings.of(notes) returns findings {
    if findings.tally_for(race) returns kept {
      if Tally.of(notes) returns reviewed { kept == some(reviewed) }
    }
  }
}
