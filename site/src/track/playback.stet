// A turn as it's played out on the screen: the wheel spins, and then the horses move.
import math { pi }
import ./pose { Pose, standing }
import ../rules/move { Runner }
import ../rules/turn { Turn }

const spin_ms = 850.0
const move_ms = 800.0

pub data Playback { turn: Turn, elapsed_ms: F64 = 0.0 }

// A move that can't hiccup isn't worth the suspense.
fn Playback.spin_time(self) -> F64 {
  if @turn.decision.risk() == 0 { 0.0 } else { spin_ms }
}

pub fn Playback.is_spinning(self) -> Bool { @elapsed_ms < @spin_time() }

pub fn Playback.is_over(self) -> Bool { @elapsed_ms >= @spin_time() + move_ms }

// These two go from 0 to 1.
pub fn Playback.spun(self) -> F64 {
  if @is_spinning() { @elapsed_ms / spin_ms } else { 1.0 }
}

pub fn Playback.moved(self) -> F64 { ((@elapsed_ms - @spin_time()) / move_ms).clamp(0.0, 1.0) }

pub fn Playback.is_galloping(self, runner: Runner) -> Bool {
  move = @turn.decision.move
  runner == move.runner and move.order != :vent and not @is_spinning() and not @turn.hiccuped()
}

pub fn Playback.pose(self, runner: Runner) -> Pose {
  from = standing(runner, @turn.decision.field.horse(runner))
  to = standing(runner, @turn.outcome().horse(runner))
  if runner == @turn.decision.move.runner { return @movers_pose(from, to) }
  if from == to { return from }

  // A jostle comes as the runner lands, but a kick or a blast comes almost at once.
  start = if @is_galloping(@turn.decision.move.runner) { 0.65 } else { 0.15 }
  part = ((@moved() - start) / (1.0 - start)).clamp(0.0, 1.0)
  thrown = between(from, to, ease_out(part))
  Pose { ..thrown, lift: 22.0 * arch(part), tilt: thrown.tilt - 35.0 * arch(part) }
}

fn Playback.movers_pose(self, from: Pose, to: Pose) -> Pose {
  part = @moved()
  if @turn.hiccuped() {
    buck = arch(min(2.0 * part, 1.0))
    return Pose { ..from, lift: 16.0 * buck, tilt: from.tilt + 32.0 * buck }
  }

  if @turn.decision.move.order == :vent {
    return Pose { ..from, tilt: from.tilt - 22.0 * arch(part) }
  }

  running = between(from, to, part * part * (3.0 - 2.0 * part))
  Pose { ..running, lift: 34.0 * arch(part), tilt: running.tilt - 12.0 * (2.0 * pi * part).sin() }
}

fn between(from: Pose, to: Pose, part: F64) -> Pose {
  Pose {
    lengths: from.lengths + (to.lengths - from.lengths) * part,
    inward: from.inward + (to.inward - from.inward) * part,
    tilt: from.tilt + (to.tilt - from.tilt) * part,
  }
}

pub fn ease_out(part: F64) -> F64 { 1.0 - (1.0 - part) * (1.0 - part) * (1.0 - part) }

// Rises from 0 to 1, and falls back.
fn arch(part: F64) -> F64 { 4.0 * part * (1.0 - part) }
