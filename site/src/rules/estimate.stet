// A quick guess at how a race will end, for the places where the search stops.
//
// Lengths and turns are both counted in thousandths here, so that every browser gets the same
// answer.
import ./field { Field }
import ./horse { Horse, average, finish, max_heat }
import ./move { Side, max_pressure }

pub const whole = 1000

// The margin by which the side to move can expect to win, which is negative if it's losing.
pub fn margin(field: Field) -> Int {
  mover = field.to_move
  if field.winner() is not none { return field.lead(mover) * whole }

  // Having the move is worth half a turn.
  (own, other) = (turns_left(field, mover), turns_left(field, mover.other()))
  turns_ahead = other - own + whole / 2

  // The loser is left with the share of its ground that it doesn't get the turns for.
  if turns_ahead > 0 {
    field.remaining(mover.other()) * whole * turns_ahead / other
  } else {
    field.remaining(mover) * whole * turns_ahead / own
  }
}

fn turns_left(field: Field, side: Side) -> Int {
  (first, second) = side.runners()
  solo_turns[place_of(field.horse(first))] + solo_turns[place_of(field.horse(second))]
}

// How many turns a well-ridden horse needs on an empty track, from each state that it can be in.
const solo_turns = solve_solo_race()

fn place_of(horse: Horse) -> Int {
  (horse.at * (max_heat + 1) + horse.heat) * 2 + (if horse.is_aside { 1 } else { 0 })
}

// Hiccups and vents lead in circles, so each position's answers are improved until they settle.
fn solve_solo_race() -> List<Int> {
  var turns = List.filled((finish + 1) * (max_heat + 1) * 2, 0)
  for at in reverse 0..finish {
    while improve(edit turns, at) {}
  }

  turns
}

fn improve(edit turns: List<Int>, at: Int) -> Bool {
  var has_changed = false
  for heat in 0..=max_heat {
    for is_aside in [false, true] {
      horse = Horse { at, heat, is_aside }
      fewest = fewest_turns(turns, horse)
      has_changed = has_changed or fewest != turns[place_of(horse)]
      turns[place_of(horse)] = fewest
    }
  }

  has_changed
}

fn fewest_turns(turns: [Int], horse: Horse) -> Int {
  var fewest = if horse.heat > 0 {
    turns[place_of(Horse { ..horse, heat: 0 })]
  } else {
    Int.max_value()
  }

  for pressure in 1..=max_pressure {
    heat = horse.heat_after(pressure)
    clean = turns[place_of(Horse { at: horse.landing(pressure), heat })]
    hiccup = turns[place_of(Horse { ..horse, heat })]
    fewest = min(fewest, average(horse.risk(pressure), clean, hiccup))
  }

  whole + fewest
}
