import ../rules/field { Field }
import ../rules/turn { Slot }
import ../testing/fields { decide }

fn is_at(pose: Pose, place: Pose) -> Bool {
  gaps = [
    pose.lengths - place.lengths,
    pose.inward - place.inward,
    pose.tilt - place.tilt,
    pose.lift,
  ]
  gaps.all(gap => gap.abs() < 0.001)
}

test "no horse gives the result away while the wheel spins, or ends in the wrong place" (
  field: Field,
  pick: u8,
  slot: Slot,
  runner: Runner,
) {
  moves = field.moves()
  if moves.is_empty() { return }
  played = Turn { decision: decide(field, moves[Int(pick) % moves.size]), slot }
  spinning = Playback {
    turn: played,
    elapsed_ms: if played.decision.risk() > 0 { 800.0 } else { 0.0 },
  }

  expect is_at(spinning.pose(runner), standing(runner, field.horse(runner)))
  done = Playback { turn: played, elapsed_ms: spin_ms + move_ms }
  expect done.is_over()
    and is_at(done.pose(runner), standing(runner, played.outcome().horse(runner)))
}
