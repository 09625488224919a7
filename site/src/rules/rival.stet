// The opponents. Each sees the field and nothing else.
import json { Json }
import ./field { Field }
import ./grading { assess, stewards_depth }
import ./horse { max_heat }
import ./move { Move, max_pressure }
import ./search { prospects }
import ./sure_win { is_sure_win }
import ./turn { Decision }

pub table Rival | label: Str   | manner: Str {
  jack          | "Mad Jack"   | "Always full pressure. Vents only when the rivets glow."
  pym           | "Miss Pym"   | "Minds her boilers, and thinks about your reply."
  engine        | "The Engine" | "Searches four turns ahead, just as the stewards do."
}

pub Rival is Json

// Returns none once the race is over.
pub fn Rival.decide(self, field: Field) -> Decision? {
  claim never uses Random
  claim if result is some(decision) { decision.field == field }
  claim (result is none) == (field.winner() is not none)

  best = match self {
    :jack => flat_out(field)
    :pym => prospects(field, 2).max_by(prospect => prospect.expected())?.move
    :engine => prospects(field, stewards_depth).min_by(prospect => prospect.rank())?.move
  }

  Decision.of(field, try best)
}

pub proof fn the_engine_is_always_graded_best(field: Field) {
  claim if Rival.engine.decide(field) returns some(decision) {
    if assess(decision) returns assessment { assessment.grade() == :best }
  }
}

pub proof fn the_engine_never_passes_up_a_sure_win(field: Field, sure: Move) {
  require is_sure_win(field, sure)
  claim if Rival.engine.decide(field) returns some(decision) { is_sure_win(field, decision.move) }

  // Of the sure wins, it plays one with the highest expected margin.
  claim if Rival.engine.decide(field) returns some(decision) {
    if assess(decision) returns assessment {
      every option in assessment.options {
        if option.is_sure_win { option.expected() <= assessment.chosen.expected() }
      }
    }
  }
}

fn flat_out(field: Field) -> Move? {
  moves = field.moves()
  vent =
    moves.first_where(move => move.order == :vent and field.horse(move.runner).heat == max_heat)
  if vent is not none { return vent }
  moves.filter(move => move.order == :stride(max_pressure)).min_by(move => field.risk(move))
}
