import ./field { Field }
import ../testing/fields { decide, stride }

test "about a quarter of 4,000 spins at 25% are hiccups" {
  decision = decide(Field(), stride(:kettle, 4))
  turns = List.filled_by(4000, _ => spin(decision))
  expect 850 < turns.count(turn => turn.hiccuped()) < 1150
  expect Set.of(turns.map(turn => turn.slot)).size == 20
}
