// The race that's being run, and whose turn it is.
import worker
import ./rules/move { Move }
import ./rules/race { Race }
import ./rules/rival { Rival }
import ./rules/turn { Decision }
import ./rules/wheel
import ./track/playback { Playback }

const thinking_time = 450ms

pub var race = Race()
pub var rival = Rival.jack

// The latest turn, while the page is still showing it happen. It's already part of the race.
pub var playback: Playback? = none

// The field and the turns as the player has seen them so far.
pub live field = @playback?.turn.decision.field else @race.field
pub live turns_told = @race.turns.size - (if @playback?.is_spinning() else false { 1 } else { 0 })

pub live winner = @field.winner()
live is_waiting = @winner is none and @playback is none
pub live is_your_turn = @is_waiting and @field.to_move == :you
live is_rivals_turn = @is_waiting and @field.to_move == :rival

pub fn choose(move: Move) {
  if @is_your_turn and Decision.of(@race.field, move) is some(decision) { take_turn(decision) }
}

fn take_turn(decision: Decision) {
  turn = wheel.spin(decision)
  if not @race.add(turn) { return }
  if not Window.matches_media("(prefers-reduced-motion: reduce)") { @playback = Playback { turn } }
}

task play_back {
  run while @playback is not none

  var last_frame = await Window.next_frame()
  loop {
    now = await Window.next_frame()
    playing = @playback else return

    // A hidden tab gets no frames, so a long gap counts as a short one.
    next = Playback { ..playing, elapsed_ms: playing.elapsed_ms + min(now - last_frame, 250.0) }
    @playback = if next.is_over() { none } else { next }
    last_frame = now
  }
}

task ride_for_rival {
  run while @is_rivals_turn

  await sleep(thinking_time)
  (rider, seen) = (@rival, @race.field)

  // If the browser won't start a worker, the page does the search itself.
  choice = await worker.run(() => rider.decide(seen)) else rider.decide(seen)
  take_turn(choice else panic("a rival always has a move"))
}
