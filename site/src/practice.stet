// A race that's ridden again from one of its turns.
import json { Json }
import ./rules/race { Race }
import ./rules/rival { Rival }
import ./saved { SavedRace, same_moves_and_spins_make_the_same_turns }

pub type TurnNumber = Int where it >= 1

// Its race has every turn from the first, so that the stewards can review it whole.
pub data Practice is Json { from_turn: TurnNumber, race: SavedRace }

// Keeps the turns before the one at this index.
pub fn Practice.of(rival: Rival, run: Race, at: Int) -> Practice {
  require 0 <= at < run.turns.size
  claim result.from_turn == at + 1 and result.race.rival == rival

  // It starts from the field on which that turn was decided, after the same moves and spins.
  claim if result.race.replay() returns start {
    start.field == run.turns[at].decision.field and start.turns == run.turns[..at]
  } by {
    if result.race.replay() returns start {
      prove every i in 0..start.turns.size { start.turns[i] == run.turns[i] } by {
        same_moves_and_spins_make_the_same_turns(start, run, i)
      }
    }
  }

  var race = SavedRace.of(rival, run)
  race.turns.truncate(at)
  Practice { from_turn: at + 1, race }
}
