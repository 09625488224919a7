// The search over choices and chances. Each side is taken to choose its best move, and each spin of
// the wheel counts at its stated odds.
import ./estimate { whole }
import ./field { Field }
import ./horse { Risk, average }
import ./move { Move }
import ./rounding { divide_rounded }
import ./sure_win { wins_for_sure }

// Ground, in tenths of a length.
pub type Tenths = Int

// How many turns a search looks at, counting the one that's being chosen.
pub type Depth = Int where it >= 1

// The winning margins that a move's maker can expect, if it goes cleanly and if it hiccups.
pub data Prospect { move: Move, risk: Risk, clean: Tenths, hiccup: Tenths, is_sure_win: Bool }

pub fn Prospect.expected(self) -> Tenths { average(@risk, @clean, @hiccup) }

// The best move has the lowest rank. A sure win is better than any other, whatever their margins.
pub fn Prospect.rank(self) -> (Bool, Tenths) { (not @is_sure_win, -@expected()) }

pub fn prospect(field: Field, move: Move, depth: Depth) -> Prospect {
  claim result.move == move and result.risk == field.risk(move)

  (clean, hiccup) = outcomes(field, move, depth)
  Prospect {
    move,
    risk: field.risk(move),
    clean: in_tenths(clean),
    hiccup: in_tenths(hiccup),
    is_sure_win: wins_for_sure(field, move, depth),
  }
}

// A prospect for each move that's allowed.
pub fn prospects(field: Field, depth: Depth) -> List<Prospect> {
  field.moves().map(move => prospect(field, move, depth))
}

fn in_tenths(thousandths: Int) -> Tenths { divide_rounded(thousandths, whole / 10) }

// After a move it's the other side's turn, and their gain is the mover's loss.
fn outcomes(field: Field, move: Move, depth: Int) -> (Int, Int) {
  clean = -margin(field.after(move, false), depth - 1)
  if field.risk(move) == 0 { return (clean, clean) }
  (clean, -margin(field.after(move, true), depth - 1))
}

// The margin that the side to move can expect, in thousandths of a length.
fn margin(field: Field, depth: Int) -> Int {
  if depth == 0 or field.winner() is not none { return estimate.margin(field) }

  var best = Int.min_value()
  for move in field.moves() {
    (clean, hiccup) = outcomes(field, move, depth)
    best = max(best, average(field.risk(move), clean, hiccup))
  }

  best
}
