import ./field { field_at, stride, vent, with_horse }
import ./horse { Horse }
import ./turn { Turn, decide }

test "a last gamble is weighed at its odds" {
  // Piston is six out, and Rivet is sure to finish next. A clean stride wins by one, and a hiccup
  // loses by six: 75% of 1 and 25% of -6 make -0.75.
  field = field_at(20, 14, 20, 19)
  gamble = prospect(field, stride(:piston, 4), 4)
  expect (gamble.clean, gamble.hiccup, gamble.expected()) == (10, -60, -8)
  expect prospect(field, stride(:piston, 1), 4).expected() == -30
}

test "a rival just behind makes a hiccup cheaper than a stablemate does" {
  rival_behind = prospect(field_at(10, 2, 9, 1), stride(:kettle, 4), 2)
  mate_behind = prospect(field_at(10, 9, 2, 1), stride(:kettle, 4), 2)
  expect rival_behind.clean - rival_behind.hiccup < mate_behind.clean - mate_behind.hiccup - 40
}

test "a boiling horse between two rivals should vent" {
  field = with_horse(field_at(8, 20, 9, 7), :kettle, Horse { at: 8, heat: 10 })
  expect prospects(field, 3).max_by(each => each.expected())?.move == some(vent(:kettle))
}

// A slow model, which plays out all twenty slots of each spin, and scores everything for one side.
fn plain_margin(field: Field, depth: Int, side: move.Side) -> F64 {
  if depth == 0 or field.winner() is not none {
    return F64(estimate.margin(field)) / (if field.to_move == side { 100.0 } else { -100.0 })
  }

  values = field.moves().map(each => plain_worth(field, each, depth, side))
  var best = values[0]
  for value in values {
    best = if field.to_move == side { max(best, value) } else { min(best, value) }
  }

  best
}

fn plain_worth(field: Field, chosen: Move, depth: Int, side: move.Side) -> F64 {
  var total = 0.0
  for slot in 0..20 {
    total += plain_margin(Turn { decision: decide(field, chosen), slot }.outcome(), depth - 1, side)
  }

  total / 20.0
}

test "the search agrees with spinning every slot, apart from rounding" (field: Field, pick: u8) {
  found = prospects(field, 2)
  if found.is_empty() { return }
  one = found[Int(pick) % found.size]
  expect (F64(one.expected()) - plain_worth(field, one.move, 2, field.to_move)).abs() <= 1.02
}
