// The race that's being run, and whose turn it is.
import worker
import ./rules/move { Move }
import ./rules/race { Race }
import ./rules/rival { Rival }
import ./rules/turn { Decision }
import ./rules/wheel

const thinking_time = 450ms

pub var race = Race()
pub var rival = Rival.jack

pub live field = @race.field
pub live winner = @field.winner()
pub live is_your_turn = @winner is none and @field.to_move == :you
pub live is_rivals_turn = @winner is none and @field.to_move == :rival

pub fn choose(move: Move) {
  if @is_your_turn and Decision.of(@race.field, move) is some(decision) { take_turn(decision) }
}

fn take_turn(decision: Decision) { _ = @race.add(wheel.spin(decision)) }

task ride_for_rival {
  run while @is_rivals_turn

  await sleep(thinking_time)
  (rider, seen) = (@rival, @race.field)

  // If the browser won't start a worker, the page does the search itself.
  choice = await worker.run(() => rider.decide(seen)) else rider.decide(seen)
  take_turn(choice else panic("a rival always has a move"))
}
