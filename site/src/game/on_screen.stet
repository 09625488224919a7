// The race that's on the track, as far as the player has seen it. A turn is saved at once, and is
// then played back here.
import ./on_track
import ../rules/turn { Turn }
import ../sounds
import ../track/playback { Playback }

// The turn that this page has begun to show, until it has finished.
var started: Playback? = none

// The race's latest turn, while the page is still showing it happen.
pub live playback = if @started?.turn == on_track.race.turns.last() { @started } else { none }

pub live field = @playback?.turn.decision.field else on_track.race.field
pub live winner = @field.winner()

pub live turns_told =
  on_track.race.turns.size - (if @playback?.is_spinning() else false { 1 } else { 0 })

live is_ready_for_a_move = @winner is none and @playback is none
pub live is_your_turn = @is_ready_for_a_move and @field.to_move == :you
pub live is_rivals_turn = @is_ready_for_a_move and @field.to_move == :rival

pub fn stop_playback() { @started = none }

pub fn show(turn: Turn) {
  if Window.matches_media("(prefers-reduced-motion: reduce)") { return sounds.outcome(turn) }
  playing = Playback { turn }
  if playing.is_spinning() { sounds.spin() } else { sounds.outcome(turn) }
  @started = playing
}

task play_back {
  run while @playback is not none

  var last_frame = await Window.next_frame()
  loop {
    now = await Window.next_frame()
    playing = @playback else return

    // A hidden tab gets no frames, so a long gap counts as a short one.
    next = Playback { ..playing, elapsed_ms: playing.elapsed_ms + min(now - last_frame, 250.0) }
    if playing.is_spinning() and not next.is_spinning() { sounds.outcome(next.turn) }
    @started = if next.is_over() { none } else { next }
    last_frame = now
  }
}
