// The race or the practice that's being run, and whose turn it is.
import page
import storage
import ./background
import ./book/shelf
import ./practice { Practice }
import ./rules/move { Move }
import ./rules/race { Race }
import ./rules/rival { Rival }
import ./rules/turn { Decision, Turn }
import ./rules/wheel
import ./saved { SavedRace }
import ./sounds
import ./track/playback { Playback }

const thinking_time = 450ms

// Each tab keeps its own race, so that two tabs never spin for the same turn.
live kept = storage.slot("race", SavedRace {}, area: :tab)

// A practice is kept apart, so the tab's own race waits as it was, and only that is ever entered.
live kept_practice = storage.slot<Practice?>("practice", none, area: :tab)

// These follow what's kept, since Back can revive this page after another visit has raced on.
pub live practice = @kept_practice.value
live on_track = @practice?.race else @kept.value
pub live race = @on_track.replay()
pub live rival = @on_track.rival

// The turn that this page has begun to show, until it has finished.
var started: Playback? = none

// The race's latest turn, while the page is still showing it happen.
pub live playback = if @started?.turn == @race.turns.last() { @started } else { none }

// The field and the turns as the player has seen them so far.
pub live field = @playback?.turn.decision.field else @race.field
pub live turns_told = @race.turns.size - (if @playback?.is_spinning() else false { 1 } else { 0 })

pub live winner = @field.winner()

// The tab's own race is over with its last spin, even while that's still being shown.
live own_race = @kept.value.replay()
live is_over = @own_race.field.winner() is not none
pub live is_under_way = not @is_over and not @own_race.turns.is_empty()

live is_waiting = @winner is none and @playback is none
pub live is_your_turn = @is_waiting and @field.to_move == :you
live is_rivals_turn = @is_waiting and @field.to_move == :rival

// The move whose button has the pointer or the focus.
var eyed: Move? = none

pub live preview: Move? = if @is_your_turn and @eyed is some(move) and @field.allows(move) {
  move
} else {
  none
}

pub fn eye(move: Move) { @eyed = move }

pub fn look_away(move: Move) {
  if @eyed == some(move) { @eyed = none }
}

pub fn start(chosen: Rival) {
  // The race that's given up is entered, and no other is.
  spec left = old @own_race
  claim shelf.enter.calls.size
    == if left.turns.size > 0 and left.field.winner() is none { 1 } else { 0 }
  claim before shelf.enter(given_up) { given_up == old @kept.value }

  // No turn of a practice is carried into the new race.
  claim before save(fresh) { fresh.turns.is_empty() }

  if @is_under_way { shelf.enter(@kept.value) }
  save(SavedRace { rival: chosen, id: page.uuid() })
  leave_practice()
}

pub fn ride_again(against: Rival, run: Race, at: Int) {
  claim save_practice.calls.size == 1
  claim before save_practice(latest) {
    last Practice.of(against, run, at) returned begun and latest == some(begun)
  }

  save_practice(Practice.of(against, run, at))
  clear_track()
}

pub fn leave_practice() {
  claim before save_practice(latest) { latest is none }

  if @practice is not none { save_practice(none) }
  clear_track()
}

fn clear_track() {
  @started = none
  @eyed = none
}

fn save(latest: SavedRace) { @kept.set(latest) }

fn save_practice(latest: Practice?) { @kept_practice.set(latest) }

// A new tab's race, or one from before the form book, gets its id as it's opened. That's saved at
// once, since a duplicated tab only has what's stored.
task name_race {
  run while @kept.value.id.is_empty()

  claim before save(named) {
    named.rival == old @kept.value.rival and named.turns == old @kept.value.turns
  }

  save(SavedRace { ..@kept.value, id: page.uuid() })

  // If its id wasn't kept, each reload would enter it under another.
  if @is_over and not @kept.has_failed { shelf.enter(@kept.value) }
}

pub fn choose(move: Move) {
  claim take_turn.calls.size <= 1
  claim before take_turn(decision) { decision.move == move }

  sounds.wake()
  if @is_your_turn and Decision.of(@race.field, move) is some(decision) { take_turn(decision) }
}

fn take_turn(decision: Decision) {
  // Whoever is riding, there's one spin, for the move that was chosen, and the race gets that spin.
  claim wheel.spin.calls.size == 1 and SavedRace.plus.calls.size == 1
  claim before wheel.spin(spun_for) { spun_for == decision }
  claim before SavedRace.plus(_, added) { last wheel.spin returned spun and added == spun }

  // What's saved is the practice, or else the tab's own race, with that turn added. So no earlier
  // one is lost.
  spec ridden = old @kept_practice.value
  claim before SavedRace.plus(so_far, _) { so_far == (ridden?.race else old @kept.value) }
  claim before save(latest) {
    last SavedRace.plus returned longer and longer == some(latest)
  }

  claim before save_practice(latest) {
    last SavedRace.plus returned some(longer)
      and ridden is some(practice)
      and latest == some(Practice { ..practice, race: longer })
  }

  // No turn of a practice reaches the tab's own race, or the form book.
  claim if ridden is not none { save never called and shelf.enter never called }

  // The spin is saved before it's shown, so a reload can't take a hiccup back.
  claim after SavedRace.plus(_, _) returned some(_) { save called or save_practice called }
  claim before show(shown) {
    SavedRace.plus(_, shown) returned some(_) and (save called or save_practice called)
  }

  // A race is entered with its last spin, and not before.
  claim shelf.enter.calls.size <= 1
  claim before shelf.enter(entered) {
    save(entered) called and if entered.replay() returns run { run.field.winner() is not none }
  }

  claim after save(latest) returned _ {
    if latest.replay() returns run and run.field.winner() is not none { shelf.enter(latest) called }
  }

  turn = wheel.spin(decision)
  extended = @on_track.plus(turn) else return
  if @practice is some(practice) {
    save_practice(Practice { ..practice, race: extended })
  } else {
    save(extended)
    if extended.replay().field.winner() is not none { shelf.enter(extended) }
  }

  show(turn)
}

fn show(turn: Turn) {
  if Window.matches_media("(prefers-reduced-motion: reduce)") { return sounds.outcome(turn) }
  playing = Playback { turn }
  if playing.is_spinning() { sounds.spin() } else { sounds.outcome(turn) }
  @started = playing
}

task play_back {
  run while @playback is not none

  var last_frame = await Window.next_frame()
  loop {
    now = await Window.next_frame()
    playing = @playback else return

    // A hidden tab gets no frames, so a long gap counts as a short one.
    next = Playback { ..playing, elapsed_ms: playing.elapsed_ms + min(now - last_frame, 250.0) }
    if playing.is_spinning() and not next.is_spinning() { sounds.outcome(next.turn) }
    @started = if next.is_over() { none } else { next }
    last_frame = now
  }
}

task ride_for_rival {
  run while @is_rivals_turn
  restart on @race, @rival

  // The rival can't try one move, and then take another.
  claim take_turn.calls.size <= 1

  await sleep(thinking_time)
  (rider, seen) = (@rival, @race.field)
  choice = await background.run(() => rider.decide(seen))
  take_turn(choice else panic("a rival always has a move"))
}
