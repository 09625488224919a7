fn verdict_on(margin: Int, judgment: Int, luck: Int) -> (Side, Cause, Bool) {
  found = verdict(Ledger {
    your_choices: judgment - 100,
    rival_choices: 100,
    your_spins: luck,
    rival_spins: 0,
    margin,
  })

  (found.winner, found.cause, found.was_opposed)
}

test "the cause is whatever did most for the winner" {
  expect verdict_on(50, 40, 10) == (:you, :judgment, false)
  expect verdict_on(50, -40, 90) == (:you, :luck, true)
  expect verdict_on(10, -5, 0) == (:you, :unforeseen, true)
  expect verdict_on(-50, 40, -90) == (:rival, :luck, true)
  expect verdict_on(-50, -90, 40) == (:rival, :judgment, true)
  expect verdict_on(-50, -10, -40) == (:rival, :luck, false)
}
