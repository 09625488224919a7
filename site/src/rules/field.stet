// The four horses on the track, and what a move does to them.
import ./horse { Horse, Position, Risk, finish, gate, percent }
import ./move { Move, Pressure, Runner, Side, orders }

part field_laws

// How far behind it a hiccuping horse can kick, and how far a vent blows in each direction.
pub const kick_reach = 4
pub const blast_reach = 2

pub type Field { pub readonly horses: [Horse; 4], pub readonly to_move: Side }
  // The track is narrow, so no two horses share a place on the rail.
  claim are_in_single_file(@horses)

spec fn are_in_single_file(horses: [Horse; 4]) -> Bool {
  every a in 0..4 {
    every b in 0..a {
      if horses[a].is_on_rail() and horses[b].is_on_rail() { horses[a].at != horses[b].at }
    }
  }
}

pub fn Field.new() -> Field { Field { horses: [Horse {}; 4], to_move: :you } }

pub fn Field.horse(self, runner: Runner) -> Horse { @horses[Int(runner)] }

// The lengths that a side's two horses still have to run between them.
pub fn Field.remaining(self, side: Side) -> Int {
  (first, second) = side.runners()
  2 * finish - @horse(first).at - @horse(second).at
}

pub fn Field.lead(self, side: Side) -> Int { @remaining(side.other()) - @remaining(side) }

pub fn Field.winner(self) -> Side? {
  if @remaining(:you) == 0 { :you } else if @remaining(:rival) == 0 { :rival } else { none }
}

pub fn Field.allows(self, move: Move) -> Bool {
  horse = @horse(move.runner)
  has_steam = move.order != :vent or horse.heat > 0
  @winner() is none and move.runner.side == @to_move and not horse.is_home() and has_steam
}

pub fn Field.moves(self) -> List<Move> {
  claim every move: Move { result.has(move) == @allows(move) }

  (first, second) = @to_move.runners()
  var moves = List<Move>()
  for runner in [first, second] {
    for order in orders {
      if @allows(Move { runner, order }) { moves.push(Move { runner, order }) }
    }
  }

  moves
}

pub fn Field.risk(self, move: Move) -> Risk {
  match move.order {
    :stride(pressure) => @horse(move.runner).risk(pressure)
    :vent => 0
  }
}

// The field once a move has been made. A vent can't hiccup, so it ignores `hiccups`.
pub fn Field.after(self, move: Move, hiccups: Bool) -> Field {
  spec mover = @horse(move.runner)
  spec moved = result.horse(move.runner)
  claim result.to_move != @to_move
  claim match move.order {
    :stride(_) if hiccups => moved.at == mover.at
    :stride(pressure) => moved.at == mover.landing(pressure) and not moved.is_aside
    :vent => moved.at == mover.at and moved.heat == 0
  }

  // No other horse gains ground or changes heat, and one that's home stays home.
  claim every other: Runner {
    if other != move.runner {
      result.horse(other).at <= @horse(other).at
        and result.horse(other).heat == @horse(other).heat
        and result.horse(other).is_home() == @horse(other).is_home()
    }
  }

  // A hiccup sends back the follower, and nobody else.
  claim if hiccups and move.order != :vent {
    every other: Runner {
      (result.horse(other).at < @horse(other).at) == (@follower(move.runner) == some(other))
    }
  }

  var next = Field { horses: @horses, to_move: @to_move.other() }
  match move.order {
    :stride(pressure) if hiccups => next.hiccup(move.runner, pressure)
    :stride(pressure) => next.stride(move.runner, pressure)
    :vent => next.vent(move.runner)
  }

  next
}

fn Field.occupant(self, at: Int) -> Runner? {
  Runner.all.first_where(runner => @horse(runner).at == at and @horse(runner).is_on_rail())
}

// The horse that a hiccup would kick.
pub fn Field.follower(self, runner: Runner) -> Runner? {
  claim every other: Runner { (result == some(other)) == is_follower(self, runner, other) }

  for gap in 1..=kick_reach {
    if @occupant(@horse(runner).at - gap) is some(found) { return found }
  }

  none
}

pub fn Field.is_in_blast(self, venting: Runner, other: Runner) -> Bool {
  gap = (@horse(other).at - @horse(venting).at).abs()
  other.side != venting.side and @horse(other).is_on_rail() and gap <= blast_reach
}

// The nearest free place that's at `at` or behind it.
fn Field.room_from(self, at: Position) -> Position {
  var place = at
  while @occupant(place) is not none { place -= 1 }
  place
}

// A horse that's in the way is jostled back to the nearest free place.
fn Field.stride(edit self, runner: Runner, pressure: Pressure) {
  horse = @horse(runner)
  landing = horse.landing(pressure)

  // The runner leaves the rail first, since the horse that it jostles may need its old place.
  @horses[Int(runner)].is_aside = true
  if @occupant(landing) is some(other) { @horses[Int(other)].at = @room_from(landing) }
  @horses[Int(runner)] = Horse { at: landing, heat: horse.heat_after(pressure) }
}

fn Field.hiccup(edit self, runner: Runner, pressure: Pressure) {
  @horses[Int(runner)].heat = @horse(runner).heat_after(pressure)
  kicked = @follower(runner) else return
  @horses[Int(kicked)].at = @room_from(max(@horse(kicked).at - pressure, gate))
}

fn Field.vent(edit self, runner: Runner) {
  @horses[Int(runner)].heat = 0
  for other in Runner.all {
    if @is_in_blast(runner, other) { @horses[Int(other)].is_aside = true }
  }
}
