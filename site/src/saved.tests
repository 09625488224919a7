import ./testing/fields { decide, places, stride }

test "a saved race comes back as it was" (steps: List<(u8, Slot)>, rival: Rival) {
  var race = Race()
  for (pick, slot) in steps {
    moves = race.field.moves()
    if moves.is_empty() { break }
    expect race.add(Turn { decision: decide(race.field, moves[Int(pick) % moves.size]), slot })
  }

  loaded = json.decode<SavedRace>(json.encode(SavedRace.of(rival, race)))
  expect loaded.replay() == race and loaded.rival == rival
}

test "a move out of turn ends the replay" {
  moves = [stride(:kettle, 1), stride(:piston, 1), stride(:cinder, 1)]
  saved = SavedRace { turns: moves.map(move => SavedTurn { move, slot: 9 }) }
  expect places(saved.replay().field) == [3, 0, 0, 0]
}
