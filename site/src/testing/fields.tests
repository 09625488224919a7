// Moves, decisions and fields for the tests of the rules. rules/field.tests builds any other field.
import ../rules/field { Field, field_at, with_horse }
import ../rules/horse { Horse }
import ../rules/move { Move, Pressure, Runner }
import ../rules/review { Note }
import ../rules/turn { Decision, Slot, Turn }

pub fn places(field: Field) -> List<Int> { field.horses.map(horse => horse.at) }

pub fn stride(runner: Runner, pressure: Pressure) -> Move {
  Move { runner, order: :stride(pressure) }
}

pub fn vent(runner: Runner) -> Move { Move { runner, order: :vent } }

pub fn decide(field: Field, move: Move) -> Decision {
  Decision.of(field, move) else panic("the test's move isn't allowed")
}

pub fn note_of(field: Field, move: Move, slot: Slot) -> Note {
  Note(Turn { decision: decide(field, move), slot })
}

// Rivet can't get home in one stride, so Piston can vent and then trot home at no risk.
pub fn vent_and_trot_home() -> Field {
  hot = with_horse(field_at(20, 0, 20, 0), :piston, Horse { at: 18, heat: 3 })
  with_horse(hot, :rivet, Horse { at: 13, is_aside: true })
}

// Piston can trot home now, but a hiccup would kick the boiling Rivet further back.
pub fn trot_home_or_kick() -> Field {
  with_horse(field_at(20, 19, 20, 0), :rivet, Horse { at: 18, heat: 10 })
}
