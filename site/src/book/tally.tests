import ../testing/races { notes_on, race_a, race_b, race_c }

// If a change to the grading moves these, raise `grading_edition` in entry.stet.
test "each race has the cost of your own choices, and a lead that's given up is a loss" {
  set_time_limit(120s)
  tallies = [race_a(), race_b(), race_c()].map(race => Tally.of(notes_on(race)))
  expect tallies.map(tally => (tally.turns, tally.cost)) == [(9, 49), (10, 67), (3, 24)]
  expect tallies.map(tally => (tally.wins, tally.losses, tally.margin))
    == [(1, 0, 170), (0, 1, -180), (0, 1, 50)]
}

test "a half goes up, and nothing is rounded before it's added" {
  one = Tally { ..total([]), turns: 4, cost: 1, red_slots: 1 }
  expect (one.given_away(), one.tenths_of_hiccups_due()) == (3, 1)
  expect total([one, one]).tenths_of_hiccups_due() == 1
  expect total([one, Tally { ..one, turns: 1, cost: 10 }]).given_away() == 22
}
