// The rules of the track as README.md gives them, proved of `Field.after` for every field.
//
// The numbers are written out, and the words are defined afresh, so that a slip in one of the
// code's constants or helpers can't change these too.
part of field

spec fn can_be_hit(horse: Horse) -> Bool { 0 < horse.at < 20 and not horse.is_aside }

spec fn is_in_kicking_range(field: Field, runner: Runner, other: Runner) -> Bool {
  can_be_hit(field.horse(other)) and 1 <= field.horse(runner).at - field.horse(other).at <= 4
}

spec fn is_follower(field: Field, runner: Runner, other: Runner) -> Bool {
  is_in_kicking_range(field, runner, other) and every third: Runner {
    if is_in_kicking_range(field, runner, third) { field.horse(third).at <= field.horse(other).at }
  }
}

// Whether some horse other than `except_for` is on the rail at this place.
spec fn is_taken(field: Field, place: Int, except_for: Runner) -> Bool {
  any runner: Runner {
    runner != except_for and can_be_hit(field.horse(runner)) and field.horse(runner).at == place
  }
}

// Whether `runner` ended at `from`, or else behind it with no free place in between.
spec fn dropped_back(next: Field, runner: Runner, from: Int) -> Bool {
  at = next.horse(runner).at
  at <= from and every place in at + 1..=from { is_taken(next, place, runner) }
}

// The harm: whatever anyone else does, a horse in the gate, at home or on the verge is left alone.
pub proof fn only_the_rail_is_dangerous(field: Field, move: Move, hiccups: Bool, other: Runner) {
  require other != move.runner and not can_be_hit(field.horse(other))
  claim field.after(move, hiccups).horse(other) == field.horse(other)
}

pub proof fn a_vent_blows_nearby_rivals_aside(
  field: Field,
  runner: Runner,
  hiccups: Bool,
  other: Runner,
) {
  require other != runner

  spec (mover, horse) = (field.horse(runner), field.horse(other))
  spec next = field.after(Move { runner, order: :vent }, hiccups)
  spec is_blown = other.side != runner.side and can_be_hit(horse) and -2 <= horse.at - mover.at <= 2
  claim next.horse(runner) == Horse { ..mover, heat: 0 }
  claim next.horse(other) == if is_blown { Horse { ..horse, is_aside: true } } else { horse }
}

pub proof fn a_hiccup_kicks_the_follower(
  field: Field,
  runner: Runner,
  pressure: Pressure,
  other: Runner,
) {
  require other != runner

  spec (mover, horse) = (field.horse(runner), field.horse(other))
  spec next = field.after(Move { runner, order: :stride(pressure) }, true)
  claim next.horse(runner).at == mover.at and next.horse(runner).is_aside == mover.is_aside
  claim next.horse(runner).heat == min(mover.heat + pressure, 10)
  claim if is_follower(field, runner, other) {
    dropped_back(next, other, max(horse.at - pressure, 0)) and not next.horse(other).is_aside
  } else {
    next.horse(other) == horse
  }
}

pub proof fn a_clean_stride_jostles_only_the_horse_in_its_way(
  field: Field,
  runner: Runner,
  pressure: Pressure,
  other: Runner,
) {
  require other != runner

  spec (mover, horse) = (field.horse(runner), field.horse(other))
  spec next = field.after(Move { runner, order: :stride(pressure) }, false)
  spec landing =
    min(mover.at + [3, 4, 5, 6][pressure - 1] - (if mover.is_aside { 2 } else { 0 }), 20)
  claim next.horse(runner).at == landing and not next.horse(runner).is_aside
  claim next.horse(runner).heat == min(mover.heat + pressure, 10)
  claim if can_be_hit(horse) and horse.at == landing {
    dropped_back(next, other, landing - 1) and not next.horse(other).is_aside
  } else {
    next.horse(other) == horse
  }
}

pub proof fn the_odds_are_as_stated(field: Field, move: Move) {
  claim percent(field.risk(move)) == match move.order {
    :stride(pressure) => [0, 5, 15, 25][pressure - 1] + 5 * field.horse(move.runner).heat
    :vent => 0
  }
}

spec fn are_both_home(field: Field, side: Side) -> Bool {
  every runner: Runner {
    if runner.side == side { field.horse(runner).at == 20 }
  }
}

// You may give any order to a horse of yours that's still running, but a cold one can't vent.
pub proof fn the_moves_are_as_stated(field: Field, move: Move) {
  spec horse = field.horse(move.runner)
  spec is_over = are_both_home(field, :you) or are_both_home(field, :rival)
  claim field.allows(move)
    == (not is_over
      and move.runner.side == field.to_move
      and horse.at < 20
      and (move.order != :vent or horse.heat > 0))
}

// Only your own move can win you the race, and the winner is always ahead.
pub proof fn the_first_side_home_wins(field: Field, move: Move, hiccups: Bool) {
  require field.allows(move)

  spec (side, next) = (field.to_move, field.after(move, hiccups))
  claim next.winner() == if are_both_home(next, side) { some(side) } else { none }
  claim if are_both_home(next, side) { next.lead(side) > 0 }
}
