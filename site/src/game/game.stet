// The ways in which a race or a practice can change, and what's claimed of each.
import ./on_screen
import ./on_track
import ./own_practice
import ./own_race
import ./preview
import ../book/outbox
import ../practice { Practice }
import ../rules/move { Move }
import ../rules/race { Race }
import ../rules/rival { Rival }
import ../rules/turn { Decision }
import ../rules/wheel
import ../saved { SavedRace }
import ../sounds

pub fn start(chosen: Rival) {
  // The race that's given up is entered, and no other is.
  spec left = old own_race.race
  claim outbox.enter.calls.size
    == if left.turns.size > 0 and left.field.winner() is none { 1 } else { 0 }
  claim before outbox.enter(given_up) { given_up == old own_race.saved }

  // No turn of a practice is carried into the new race.
  claim before own_race.save(fresh) { fresh.turns.is_empty() }

  own_race.start_afresh(chosen)
  leave_practice()
}

pub fn ride_again(against: Rival, run: Race, at: Int) {
  claim own_practice.save.calls.size == 1
  claim before own_practice.save(latest) {
    last Practice.of(against, run, at) returned begun and latest == some(begun)
  }

  own_practice.save(Practice.of(against, run, at))
  clear_track()
}

pub fn leave_practice() {
  claim before own_practice.save(latest) { latest is none }

  if own_practice.saved is not none { own_practice.save(none) }
  clear_track()
}

fn clear_track() {
  on_screen.stop_playback()
  preview.clear()
}

pub fn choose(move: Move) {
  claim take_turn.calls.size <= 1
  claim before take_turn(decision) { decision.move == move }

  sounds.wake()
  if on_screen.is_your_turn and Decision.of(on_track.race.field, move) is some(decision) {
    take_turn(decision)
  }
}

pub fn take_turn(decision: Decision) {
  // Whoever is riding, there's one spin, for the move that was chosen, and the race gets that spin.
  claim wheel.spin.calls.size == 1 and SavedRace.plus.calls.size == 1
  claim before wheel.spin(spun_for) { spun_for == decision }
  claim before SavedRace.plus(_, added) { last wheel.spin returned spun and added == spun }

  // What's saved is the practice, or else the tab's own race, with that turn added. So no earlier
  // one is lost.
  spec ridden = old own_practice.saved
  claim before SavedRace.plus(so_far, _) { so_far == (ridden?.race else old own_race.saved) }
  claim before own_race.save(latest) {
    last SavedRace.plus returned longer and longer == some(latest)
  }

  claim before own_practice.save(latest) {
    last SavedRace.plus returned some(longer)
      and ridden is some(practice)
      and latest == some(Practice { ..practice, race: longer })
  }

  // No turn of a practice reaches the tab's own race, or the form book.
  claim if ridden is not none { own_race.save never called and outbox.enter never called }

  // The spin is saved before it's shown, so a reload can't take a hiccup back.
  claim after SavedRace.plus(_, _) returned some(_) {
    own_race.save called or own_practice.save called
  }

  claim before on_screen.show(shown) {
    SavedRace.plus(_, shown) returned some(_) and (own_race.save called or own_practice.save called)
  }

  // A race is entered with its last spin, and not before.
  claim outbox.enter.calls.size <= 1
  claim before outbox.enter(entered) {
    own_race.save(entered) called
      and if entered.replay() returns run { run.field.winner() is not none }
  }

  claim after own_race.save(latest) returned _ {
    if latest.replay() returns run and run.field.winner() is not none {
      outbox.enter(latest) called
    }
  }

  turn = wheel.spin(decision)
  extended = on_track.saved.plus(turn) else return
  if own_practice.saved is some(practice) {
    own_practice.save(Practice { ..practice, race: extended })
  } else {
    own_race.advance_to(extended)
  }

  on_screen.show(turn)
}
