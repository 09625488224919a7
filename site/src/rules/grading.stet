// How the stewards judge one turn. A Decision has no spin in it, so a grade can't depend on one.
import ./horse { slot_count }
import ./move { Move }
import ./search { Prospect, Tenths }
import ./sure_win { is_sure_win }
import ./turn { Decision, Turn }

const stewards_depth = 4

pub table Grade | label: Str {
  best          | "Best"
  sound         | "Sound"
  doubtful      | "Doubtful"
  mistake       | "Mistake"
}

pub fn grade_for(cost: Tenths) -> Grade {
  if cost <= 0 {
    :best
  } else if cost <= 5 {
    :sound
  } else if cost < 15 {
    :doubtful
  } else {
    :mistake
  }
}

pub type Assessment {
  pub readonly decision: Decision,
  // Every move that was allowed, with the best first.
  pub readonly options: List<Prospect>,
  pub readonly chosen: Prospect,
}
  claim @options.has(@chosen)
    and @chosen.move == @decision.move
    and @chosen.risk == @decision.risk()
  claim every option in @options { option.expected() <= @options[0].expected() }

pub fn assess(decision: Decision) -> Assessment {
  claim never uses Random
  claim result.decision == decision
  claim every move in decision.field.moves() { result.options.any(option => option.move == move) }

  // The figures are those of a search four turns deep, from the field as it was before the spin.
  claim is_permutation(result.options, search.prospects(decision.field, 4))

  var options = search.prospects(decision.field, stewards_depth)
  options.sort_by(option => -option.expected())
  chosen = options.first_where(option => option.move == decision.move)
    else panic("a decision's move is allowed")
  Assessment { decision, options, chosen }
}

pub fn Assessment.best(self) -> Prospect { @options[0] }

// The ground that the choice gave away, compared with the best one.
pub fn Assessment.cost(self) -> Tenths {
  claim result >= 0
  claim every option in @options { option.expected() <= @chosen.expected() + result }
  claim any option in @options { option.expected() == @chosen.expected() + result }

  @best().expected() - @chosen.expected()
}

pub fn Assessment.grade(self) -> Grade {
  claim (result == :best) == @options.all(option => option.expected() <= @chosen.expected())
  claim (result == :sound) == (0 < @cost() <= 5)
  claim (result == :mistake) == (@cost() >= 15)

  grade_for(@cost())
}

// Whatever the margins are, a sure win is never marked down, and passing them all up always is.
pub proof fn a_sure_win_comes_first(decision: Decision, other: Move) {
  claim if assess(decision) returns assessment {
    if is_sure_win(decision.field, decision.move) {
      assessment.grade() == :best and assessment.cost() == 0
    } else if is_sure_win(decision.field, other) {
      assessment.grade() != :best and assessment.cost() >= 1
    }
  }
}

// The ground that the spin gave the mover, compared with what the odds promised.
pub fn Assessment.luck(self, hiccuped: Bool) -> Tenths {
  (if hiccuped { @chosen.hiccup } else { @chosen.clean }) - @chosen.expected()
}

// Over all of the wheel's slots, luck averages to nothing, give or take half a tenth for rounding.
// So no way of choosing can earn it.
pub proof fn luck_evens_out(assessment: Assessment) {
  spec red = assessment.decision.risk()
  spec total = red * assessment.luck(true) + (slot_count - red) * assessment.luck(false)
  claim 2 * total.abs() <= slot_count
}

pub proof fn a_sure_thing_has_no_luck(assessment: Assessment, turn: Turn) {
  require turn.decision == assessment.decision and turn.decision.risk() == 0
  claim assessment.luck(turn.hiccuped()) == 0
}
