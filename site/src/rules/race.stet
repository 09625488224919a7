// A race is the turns that have been taken so far.
import ./field { Field }
import ./turn { Turn }

pub type Race { pub readonly turns: List<Turn>, pub readonly field: Field }
  // Each turn begins where the last one ended, so the review sees the race that was really run.
  claim every i in 0..@turns.size { @turns[i].decision.field == field_after(@turns, i) }
  claim @field == field_after(@turns, @turns.size)

spec fn field_after(turns: [Turn], count: Int) -> Field {
  if count == 0 { Field() } else { turns[count - 1].outcome() }
}

pub fn Race.new() -> Race { Race { turns: [], field: Field() } }

// Returns false if the turn was decided for some other field.
pub fn Race.add(edit self, turn: Turn) -> Bool {
  claim result == (turn.decision.field == old @field)
  claim if result { @turns == old @turns + [turn] } else { identical(self, old self) }

  if turn.decision.field != @field { return false }
  @turns.push(turn)
  @field = turn.outcome()
  true
}
