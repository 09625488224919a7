import ../testing/fields { places, stride, vent }

// These three can't be in testing/ with the other helpers, since only this module can build a
// Field.

// Four cold horses on the rail. The first two are yours.
pub fn field_at(
  kettle: Position,
  piston: Position,
  cinder: Position,
  rivet: Position,
  to_move: Side = :you,
) -> Field {
  horses = [Horse { at: kettle }, Horse { at: piston }, Horse { at: cinder }, Horse { at: rivet }]
  Field { horses, to_move }
}

pub fn with_horse(field: Field, runner: Runner, horse: Horse) -> Field {
  var horses = field.horses
  horses[Int(runner)] = horse
  Field { ..field, horses }
}

// The same field with the two stables' horses exchanged, and the other side to move.
pub fn swapped(field: Field) -> Field {
  [kettle, piston, cinder, rivet] = field.horses
  Field { horses: [cinder, rivet, kettle, piston], to_move: field.to_move.other() }
}

test "pressure sets the stride and the odds, and heat adds to the odds" {
  cold = Horse {}
  expect [cold.stride(1), cold.stride(2), cold.stride(3), cold.stride(4)] == [3, 4, 5, 6]
  expect [cold.risk(1), cold.risk(2), cold.risk(3), cold.risk(4)].map(percent) == [0, 5, 15, 25]
  expect percent(Horse { heat: 7 }.risk(3)) == 50
}

test "a stride moves and heats one horse, and passes the turn" {
  next = Field().after(stride(:piston, 3), false)
  expect places(next) == [0, 5, 0, 0] and next.horse(:piston).heat == 3
  expect next.to_move == :rival and next.lead(:you) == 5 and next.lead(:rival) == -5
}

test "heat stops at ten" {
  field = with_horse(Field(), :kettle, Horse { heat: 8 })
  expect field.after(stride(:kettle, 4), true).horse(:kettle).heat == 10
}

test "a horse that's landed on is jostled to the nearest free place" {
  expect places(field_at(2, 0, 5, 9).after(stride(:kettle, 1), false)) == [5, 0, 4, 9]
  expect places(field_at(2, 3, 5, 4).after(stride(:kettle, 1), false)) == [5, 3, 2, 4]
}

test "a hiccup kicks the nearest follower, even a stablemate" {
  expect places(field_at(10, 6, 8, 11).after(stride(:kettle, 3), true)) == [10, 6, 5, 11]
  expect places(field_at(10, 8, 6, 11).after(stride(:kettle, 1), true)) == [10, 7, 6, 11]
}

test "a kick reaches four lengths and no further" {
  expect places(field_at(10, 0, 6, 0).after(stride(:kettle, 2), true)) == [10, 0, 4, 0]
  expect places(field_at(10, 0, 5, 0).after(stride(:kettle, 2), true)) == [10, 0, 5, 0]
}

test "a kicked horse falls past a taken place, and stops at the gate" {
  expect places(field_at(10, 6, 9, 7).after(stride(:kettle, 2), true)) == [10, 6, 5, 7]
  expect places(field_at(3, 0, 2, 0).after(stride(:kettle, 4), true)) == [3, 0, 0, 0]
}

test "a vent cools the horse, and blows aside only the rivals within two lengths" {
  field = with_horse(field_at(10, 9, 12, 7), :kettle, Horse { at: 10, heat: 6 })
  next = field.after(vent(:kettle), false)
  expect next.horses.map(horse => horse.is_aside) == [false, false, true, false]
  expect places(next) == places(field) and next.horse(:kettle).heat == 0
}

test "a vent leaves alone the horses that are in the gate or at home" {
  near_gate = with_horse(field_at(0, 0, 0, 1), :kettle, Horse { at: 2, heat: 1 })
  expect near_gate.after(vent(:kettle), false).horses.map(horse => horse.is_aside)
    == [false, false, false, true]
  near_home = with_horse(field_at(0, 0, 20, 19), :kettle, Horse { at: 18, heat: 1 })
  expect near_home.after(vent(:kettle), false).horses.map(horse => horse.is_aside)
    == [false, false, false, true]
}

test "a horse on the verge is out of the way, and its next stride is two shorter" {
  field = with_horse(field_at(10, 6, 0, 7), :cinder, Horse { at: 9, is_aside: true })
  expect field.follower(:kettle) == some(:rivet)
  expect places(field.after(stride(:piston, 1), false)) == [10, 9, 9, 7]
  expect field.after(stride(:cinder, 3), false).horse(:cinder) == Horse { at: 12, heat: 3 }
}

test "the first side with both horses home wins, and then nobody may move" {
  one_home = field_at(20, 18, 20, 15)
  expect one_home.winner() is none and one_home.moves().all(move => move.runner == :piston)
  over = one_home.after(stride(:piston, 4), false)
  expect over.winner() == some(:you) and over.lead(:you) == 5 and over.moves().is_empty()
}

test "a cold horse has nothing to vent, and nobody moves out of turn" {
  expect Field().moves().size == 8
  expect not Field().allows(vent(:kettle)) and not Field().allows(stride(:cinder, 1))
}
