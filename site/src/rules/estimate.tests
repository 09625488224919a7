import ./field { field_at }

test "a cold horse three lengths out needs one turn, and a boiling one vents first" {
  expect solo_turns[place_of(Horse { at: 17 })] == 1000
  expect 1990 <= solo_turns[place_of(Horse { at: 17, heat: 10 })] <= 2000
  expect solo_turns[place_of(Horse { at: 20, heat: 10 })] == 0
}

test "heat and the verge never help a horse" (horse: Horse) {
  cold = Horse { ..horse, heat: 0 }
  expect solo_turns[place_of(cold)] <= solo_turns[place_of(horse)]
  expect solo_turns[place_of(Horse { ..horse, is_aside: false })] <= solo_turns[place_of(horse)]
}

test "a finished race is worth its real margin" {
  expect margin(field_at(20, 20, 18, 15, to_move: :rival)) == -7000
}

test "moving first is worth a little" { expect 1000 < margin(Field()) < 2000 }

test "nobody is expected to lose by more than they have left to run" (field: Field) {
  expect margin(field) <= field.remaining(field.to_move.other()) * whole
  expect -margin(field) <= field.remaining(field.to_move) * whole
}
