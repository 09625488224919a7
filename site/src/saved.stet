// A race as the browser keeps it. Loading it runs every turn through the rules again.
import json { Json }
import ./rules/move { Move }
import ./rules/race { Race }
import ./rules/rival { Rival }
import ./rules/turn { Decision, Slot, Turn }

pub data SavedTurn is Json { move: Move, slot: Slot }
pub data SavedRace is Json { rival: Rival = :jack, turns: List<SavedTurn> = [] }

pub fn SavedRace.of(rival: Rival, race: Race) -> SavedRace {
  turns = race.turns.map(turn => SavedTurn { move: turn.decision.move, slot: turn.slot })
  SavedRace { rival, turns }
}

// If a turn breaks the rules, the race is taken up from just before it.
pub fn SavedRace.replay(self) -> Race {
  var race = Race()
  for turn in @turns {
    decision = Decision.of(race.field, turn.move) else break
    _ = race.add(Turn { decision, slot: turn.slot })
  }

  race
}
