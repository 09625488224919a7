// Wins that neither the wheel nor the other side can take away.
import ./field { Field }
import ./move { Move, Side }

// Whether `side` can win within `turns`, whichever slots come up and whatever the other side does.
spec fn can_force_a_win(field: Field, side: Side, turns: Int) -> Bool {
  decreases turns

  if field.winner() is some(winner) { return winner == side }
  if turns <= 0 { return false }
  if field.to_move == side {
    any move: Move {
      field.allows(move) and every slot in 0..20 {
        can_force_a_win(field.after(move, slot < field.risk(move)), side, turns - 1)
      }
    }
  } else {
    every move: Move {
      if field.allows(move) {
        every slot in 0..20 {
          can_force_a_win(field.after(move, slot < field.risk(move)), side, turns - 1)
        }
      }
    }
  }
}

// The move is the first of the stewards' four turns, which leaves three.
pub spec fn is_sure_win(field: Field, move: Move) -> Bool {
  field.allows(move) and every slot in 0..20 {
    can_force_a_win(field.after(move, slot < field.risk(move)), field.to_move, 3)
  }
}
