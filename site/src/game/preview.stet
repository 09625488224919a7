// The order that's chalked on the track, because its button has the pointer or the focus.
import ./on_screen
import ../rules/move { Move }

var eyed: Move? = none

pub live order: Move? = if on_screen.is_your_turn
    and @eyed is some(move)
    and on_screen.field.allows(move) {
  move
} else {
  none
}

pub fn eye(move: Move) { @eyed = move }

pub fn look_away(move: Move) {
  if @eyed == some(move) { @eyed = none }
}

pub fn clear() { @eyed = none }
