// How the stewards judge one turn. A Decision has no spin in it, so a grade can't depend on one.
import ./horse { slot_count }
import ./move { Move }
import ./search { Prospect, Tenths }
import ./sure_win { is_sure_win, passes_up_a_sure_win }
import ./turn { Decision, Turn }

// The Engine searches just as deep, which is why its choice is always graded best.
pub const stewards_depth = 4

// Passing up a sure win is never free, even for a better margin.
const least_cost_of_passing_up = 1

pub table Grade | label: Str {
  best          | "Best"
  sound         | "Sound"
  doubtful      | "Doubtful"
  mistake       | "Mistake"
}

pub fn grade_for(cost: Tenths) -> Grade {
  if cost <= 0 {
    :best
  } else if cost <= 5 {
    :sound
  } else if cost < 15 {
    :doubtful
  } else {
    :mistake
  }
}

pub type Assessment {
  pub readonly decision: Decision,
  // Every move that was allowed, with the sure wins first, and each group by expected margin.
  pub readonly options: List<Prospect>,
  pub readonly chosen: Prospect,
}
  claim @options.has(@chosen)
    and @chosen.move == @decision.move
    and @chosen.risk == @decision.risk()
  claim every later in 0..@options.size {
    every earlier in 0..later { may_precede(@options[earlier], @options[later]) }
  }
  claim every move in @decision.field.moves() { @options.any(option => option.move == move) }
  claim every option in @options {
    option.is_sure_win == is_sure_win(@decision.field, option.move)
  }

spec fn may_precede(one: Prospect, other: Prospect) -> Bool {
  if one.is_sure_win == other.is_sure_win {
    one.expected() >= other.expected()
  } else {
    one.is_sure_win
  }
}

pub fn assess(decision: Decision) -> Assessment {
  claim never uses Random
  claim result.decision == decision

  // The figures are those of a search four turns deep, from the field as it was before the spin.
  claim is_permutation(result.options, search.prospects(decision.field, 4))

  var options = search.prospects(decision.field, stewards_depth)
  options.sort_by(option => option.rank())
  chosen = options.first_where(option => option.move == decision.move)
    else panic("a decision's move is allowed")
  Assessment { decision, options, chosen }
}

pub fn Assessment.best(self) -> Prospect { @options[0] }

spec fn has_sure_win(assessment: Assessment) -> Bool {
  assessment.options.any(option => option.is_sure_win)
}

pub fn Assessment.passed_up_a_sure_win(self) -> Bool {
  claim result == passes_up_a_sure_win(@decision.field, @decision.move)

  @best().is_sure_win and not @chosen.is_sure_win
}

// The ground that the choice gave away, compared with the best one.
pub fn Assessment.cost(self) -> Tenths {
  spec worth = @chosen.expected() + result
  claim result >= 0
  claim if @chosen.is_sure_win {
    result == 0
  } else if has_sure_win(self) {
    result >= 1
      and @options.all(option => not option.is_sure_win or option.expected() <= worth)
      and (result == 1 or @options.any(option => option.is_sure_win and option.expected() == worth))
  } else {
    @options.all(option => option.expected() <= worth)
      and @options.any(option => option.expected() == worth)
  }

  if @chosen.is_sure_win { return 0 }
  shortfall = @best().expected() - @chosen.expected()
  if @passed_up_a_sure_win() { max(shortfall, least_cost_of_passing_up) } else { shortfall }
}

pub fn Assessment.grade(self) -> Grade {
  claim (result == :best)
    == if has_sure_win(self) {
      @chosen.is_sure_win
    } else {
      @options.all(option => option.expected() <= @chosen.expected())
    }

  claim (result == :sound) == (0 < @cost() <= 5)
  claim (result == :mistake) == (@cost() >= 15)

  grade_for(@cost())
}

// However little it cost, passing up a sure win is never a good call.
pub fn Assessment.is_good_call(self) -> Bool { not @is_poor_call() and not @passed_up_a_sure_win() }

pub fn Assessment.is_poor_call(self) -> Bool { @grade() is :doubtful | :mistake }

// Whatever the margins are, a sure win is never marked down, and passing them all up always is.
pub proof fn a_sure_win_comes_first(decision: Decision, other: Move) {
  claim if assess(decision) returns assessment {
    if is_sure_win(decision.field, decision.move) {
      assessment.grade() == :best and assessment.cost() == 0
    } else if is_sure_win(decision.field, other) {
      assessment.grade() != :best and assessment.cost() >= 1
    }
  }
}

// The ground that the spin gave the mover, compared with what the odds promised.
pub fn Assessment.luck(self, hiccuped: Bool) -> Tenths {
  (if hiccuped { @chosen.hiccup } else { @chosen.clean }) - @chosen.expected()
}

// Over all of the wheel's slots, luck averages to nothing, give or take half a tenth for rounding.
// So no way of choosing can earn it.
pub proof fn luck_evens_out(assessment: Assessment) {
  spec red = assessment.decision.risk()
  spec total = red * assessment.luck(true) + (slot_count - red) * assessment.luck(false)
  claim 2 * total.abs() <= slot_count
}

pub proof fn a_move_with_no_risk_has_no_luck(assessment: Assessment, turn: Turn) {
  require turn.decision == assessment.decision and turn.decision.risk() == 0
  claim assessment.luck(turn.hiccuped()) == 0
}
