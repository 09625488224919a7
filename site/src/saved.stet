// A race as the browser keeps it. Loading it runs every turn through the rules again.
import json { Json }
import ./rules/move { Move }
import ./rules/race { Race }
import ./rules/rival { Rival }
import ./rules/turn { Decision, Slot, Turn }

pub data SavedTurn is Json { move: Move, slot: Slot }

// The id tells two races with the same turns apart. It's empty until the page names the race.
pub data SavedRace is Json { rival: Rival = :jack, turns: List<SavedTurn> = [], id: Text = "" }

pub fn SavedRace.of(rival: Rival, race: Race, id: Str = "") -> SavedRace {
  turns = race.turns.map(turn => SavedTurn { move: turn.decision.move, slot: turn.slot })
  SavedRace { rival, turns, id }
}

spec fn is_saved_as(turn: Turn, saved: SavedTurn) -> Bool {
  turn.decision.move == saved.move and turn.slot == saved.slot
}

// If a turn breaks the rules, the race is taken up from just before it.
pub fn SavedRace.replay(self) -> Race {
  // Each turn keeps the move and the spin that it was saved with.
  claim result.turns.size <= @turns.size
  claim every i, turn in result.turns { is_saved_as(turn, @turns[i]) }
  claim if result.turns.size < @turns.size {
    not result.field.allows(@turns[result.turns.size].move)
  }

  var race = Race()
  for done, turn in @turns {
    invariant race.turns.size == done

    decision = Decision.of(race.field, turn.move) else break
    _ = race.add(Turn { decision, slot: turn.slot })
  }

  race
}

// Returns none if the turn was decided for some other field.
pub fn SavedRace.plus(self, turn: Turn) -> SavedRace? {
  claim if @replay() returns race { (result is none) == (turn.decision.field != race.field) }

  // It's still the same race, with every turn that it had.
  claim if result is some(longer) and @replay() returns race {
    longer.rival == @rival
      and longer.id == @id
      and longer.turns.size == race.turns.size + 1
      and is_saved_as(turn, longer.turns[race.turns.size])
      and every i in 0..race.turns.size { longer.turns[i] == @turns[i] }
  }

  var race = @replay()
  if race.add(turn) { SavedRace.of(@rival, race, id: @id) } else { none }
}

// So a reload can't change a spin, or take one back.
pub proof fn a_saved_race_comes_back(rival: Rival, race: Race) {
  claim if SavedRace.of(rival, race) returns saved {
    saved.rival == rival and if saved.replay() returns loaded { loaded == race }
  } by {
    if SavedRace.of(rival, race) returns saved {
      if saved.replay() returns loaded {
        prove every i in 0..loaded.turns.size { loaded.turns[i] == race.turns[i] } by {
          same_moves_and_spins_make_the_same_turns(loaded, race, i)
        }
      }
    }
  }
}

pub proof fn same_moves_and_spins_make_the_same_turns(one: Race, other: Race, at: Int) {
  require 0 <= at < one.turns.size <= other.turns.size
  require every i, turn in one.turns {
    turn.decision.move == other.turns[i].decision.move and turn.slot == other.turns[i].slot
  }

  claim one.turns[at] == other.turns[at]

  if at > 0 { same_moves_and_spins_make_the_same_turns(one, other, at - 1) }
}
