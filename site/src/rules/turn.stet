// A turn has two halves. First somebody decides, and only then is the wheel spun.
import ./field { Field }
import ./horse { Risk, percent, slot_count }
import ./move { Move, Side }

// The slot that the wheel stopped at.
pub type Slot = Int where 0 <= it < slot_count

pub fn is_red(slot: Slot, risk: Risk) -> Bool { slot < risk }

// All that was known when a move was chosen.
pub type Decision { pub readonly field: Field, pub readonly move: Move }
  claim @field.allows(@move)

pub fn Decision.of(field: Field, move: Move) -> Decision? {
  claim (result is none) == not field.allows(move)
  claim if result is some(decision) { decision.field == field and decision.move == move }

  if field.allows(move) { Decision { field, move } } else { none }
}

pub fn Decision.side(self) -> Side { @move.runner.side }

pub fn Decision.risk(self) -> Risk { @field.risk(@move) }

pub data Turn { decision: Decision, slot: Slot }

pub fn Turn.hiccuped(self) -> Bool { is_red(@slot, @decision.risk()) }

pub fn Turn.outcome(self) -> Field { @decision.field.after(@decision.move, @hiccuped()) }

// The share of the slots that end in a hiccup is exactly the percentage that's displayed.
pub proof fn hiccups_follow_the_odds(decision: Decision) {
  spec hiccups = range_list(0, slot_count).count(slot => Turn { decision, slot }.hiccuped())
  claim hiccups * 100 == percent(decision.risk()) * slot_count
}

// What happens on the track is what the wheel said: a stride goes nowhere just when it hiccuped.
pub proof fn the_track_obeys_the_wheel(turn: Turn) {
  require turn.decision.move.order != :vent

  spec runner = turn.decision.move.runner
  claim turn.hiccuped() == (turn.outcome().horse(runner).at == turn.decision.field.horse(runner).at)
}

// A stride that's shown at 0% always gains ground.
pub proof fn a_safe_stride_never_fails(turn: Turn) {
  spec move = turn.decision.move

  require move.order != :vent and percent(turn.decision.risk()) == 0

  claim turn.outcome().horse(move.runner).at > turn.decision.field.horse(move.runner).at
}
