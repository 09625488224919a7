// A race that's ridden again from one of its turns.
import json { Json }
import ./rules/race { Race }
import ./rules/rival { Rival }
import ./saved { SavedRace }

pub type TurnNumber = Int where it >= 1

// Its race has every turn from the first, so that the stewards can review it whole.
pub data Practice is Json { from_turn: TurnNumber, race: SavedRace }

// Keeps the turns before the one at this index.
pub fn Practice.of(rival: Rival, run: Race, at: Int) -> Practice {
  require 0 <= at < run.turns.size

  var race = SavedRace.of(rival, run)
  race.turns.truncate(at)
  Practice { from_turn: at + 1, race }
}
