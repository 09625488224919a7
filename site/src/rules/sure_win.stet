// Wins that neither the wheel nor the other side can take away.
import ./field { Field }
import ./move { Move, Side }

// Whether `side` can win within `turns`, whichever slots come up and whatever the other side does.
spec fn can_force_a_win(field: Field, side: Side, turns: Int) -> Bool {
  decreases (turns, 0)

  if field.winner() is some(winner) { return winner == side }
  if turns <= 0 { return false }
  if field.to_move == side {
    any move: Move {
      field.allows(move) and every_slot_wins(field, move, side, turns - 1)
    }
  } else {
    every move: Move {
      not field.allows(move) or every_slot_wins(field, move, side, turns - 1)
    }
  }
}

spec fn every_slot_wins(field: Field, move: Move, side: Side, turns_after: Int) -> Bool {
  decreases (turns_after, 1)

  every slot in 0..20 {
    can_force_a_win(field.after(move, slot < field.risk(move)), side, turns_after)
  }
}

// The move is the first of the stewards' four turns, which leaves three.
pub spec fn is_sure_win(field: Field, move: Move) -> Bool {
  field.allows(move) and every_slot_wins(field, move, field.to_move, 3)
}

pub spec fn passes_up_a_sure_win(field: Field, move: Move) -> Bool {
  not is_sure_win(field, move) and any other: Move { is_sure_win(field, other) }
}

// Whether the move's rider can be sure to win within `turns`, counting this one.
pub fn wins_for_sure(field: Field, move: Move, turns: Int) -> Bool {
  claim if turns == 4 and field.allows(move) { result == is_sure_win(field, move) }

  wins_either_way(field, move, field.to_move, turns - 1)
}

fn wins_either_way(field: Field, move: Move, side: Side, turns_after: Int) -> Bool {
  claim result == every_slot_wins(field, move, side, turns_after)

  (field.risk(move) == 0 or wins_from(field.after(move, true), side, turns_after))
    and wins_from(field.after(move, false), side, turns_after)
}

fn wins_from(field: Field, side: Side, turns: Int) -> Bool {
  claim result == can_force_a_win(field, side, turns)

  if field.winner() is some(winner) { return winner == side }
  if turns <= 0 { return false }

  // One move that wins will do for the side itself, and one that doesn't will do for the other.
  is_own_turn = field.to_move == side
  for move in field.moves() {
    if wins_either_way(field, move, side, turns - 1) == is_own_turn { return is_own_turn }
  }

  not is_own_turn
}
