import ./field { field_at, with_horse }
import ./horse { Horse, percent }
import ./turn { Turn }
import ../testing/fields { decide, stride, vent }

test "a last gamble is weighed at its odds" {
  // Piston is six out, and Rivet is sure to finish next. A clean stride wins by one, and a hiccup
  // loses by six: 75% of 1 and 25% of -6 make -0.75.
  field = field_at(20, 14, 20, 19)
  gamble = prospect(field, stride(:piston, 4), 4)
  expect (gamble.clean, gamble.hiccup, gamble.expected()) == (10, -60, -8)
  expect prospect(field, stride(:piston, 1), 4).expected() == -30
}

test "a rival just behind makes a hiccup cheaper than a stablemate does" {
  rival_behind = prospect(field_at(10, 2, 9, 1), stride(:kettle, 4), 2)
  mate_behind = prospect(field_at(10, 9, 2, 1), stride(:kettle, 4), 2)
  expect rival_behind.clean - rival_behind.hiccup < mate_behind.clean - mate_behind.hiccup - 40
}

test "a boiling horse between two rivals should vent" {
  field = with_horse(field_at(8, 20, 9, 7), :kettle, Horse { at: 8, heat: 10 })
  expect prospects(field, 3).max_by(each => each.expected())?.move == some(vent(:kettle))
}

// A slow model, which plays out all twenty slots of each spin, and scores everything for one side.
fn plain_margin(field: Field, depth: Int, side: move.Side) -> F64 {
  if depth == 0 or field.winner() is not none {
    return F64(estimate.margin(field)) / (if field.to_move == side { 100.0 } else { -100.0 })
  }

  values = field.moves().map(each => plain_worth(field, each, depth, side))
  var best = values[0]
  for value in values {
    best = if field.to_move == side { max(best, value) } else { min(best, value) }
  }

  best
}

fn plain_worth(field: Field, chosen: Move, depth: Int, side: move.Side) -> F64 {
  var total = 0.0
  for slot in 0..20 {
    total += plain_margin(Turn { decision: decide(field, chosen), slot }.outcome(), depth - 1, side)
  }

  total / 20.0
}

test "the search agrees with spinning every slot, apart from rounding" (field: Field, pick: u8) {
  found = prospects(field, 2)
  if found.is_empty() { return }
  one = found[Int(pick) % found.size]
  expect (F64(one.expected()) - plain_worth(field, one.move, 2, field.to_move)).abs() <= 1.02
}

// Spinning every slot is too slow to go four turns deep, so this model weighs the two results by
// their odds. It finds its own moves, and never rounds.
fn deep_margin(field: Field, depth: Int, side: move.Side) -> F64 {
  if field.winner() is not none { return 10.0 * F64(field.lead(side)) }
  if depth == 0 {
    return F64(estimate.margin(field)) / (if field.to_move == side { 100.0 } else { -100.0 })
  }

  var best: F64? = none
  for runner in move.Runner.all {
    for order in move.orders {
      tried = Move { runner, order }
      if not field.allows(tried) { continue }
      odds = F64(percent(field.risk(tried))) / 100.0
      worth = odds * deep_margin(field.after(tried, true), depth - 1, side)
        + (1.0 - odds) * deep_margin(field.after(tried, false), depth - 1, side)
      so_far = best else worth
      best = if field.to_move == side { max(so_far, worth) } else { min(so_far, worth) }
    }
  }

  best else panic("there's a move until the race is over")
}

// Rounding to tenths can be off by 0.5, and each of the three turns below by 0.005 more.
test "four turns deep, the search agrees with weighing every result" (field: Field, pick: u8) {
  set_time_limit(120s)
  moves = field.moves()
  if moves.is_empty() { return }
  one = prospect(field, moves[Int(pick) % moves.size], 4)
  for (found, hiccups) in [(one.clean, false), (one.hiccup, one.risk > 0)] {
    modeled = deep_margin(field.after(one.move, hiccups), 3, field.to_move)
    expect (F64(found) - modeled).abs() <= 0.52
  }
}
