import ../testing/fields { decide, places, stride }

test "a turn counts once" {
  var race = Race()
  turn = Turn { decision: decide(race.field, stride(:piston, 2)), slot: 7 }
  expect race.add(turn)
  expect not race.add(turn)
  expect places(race.field) == [0, 4, 0, 0] and race.turns.size == 1
}
