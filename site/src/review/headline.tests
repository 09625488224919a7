fn account(margin: Tenths, judgment: Tenths, luck: Tenths) -> Ledger {
  Ledger {
    your_choices: judgment - 100,
    rival_choices: 100,
    your_spins: luck - 7,
    rival_spins: 7,
    margin,
  }
}

fn headline_for(margin: Tenths, judgment: Tenths, luck: Tenths) -> Text {
  headline(account(margin, judgment, luck))
}

test headline_for {
  50, 90, -40   => "Won in spite of the wheel"
  50, 40, 10    => "Won on merit"
  50, 25, 25    => "Won on merit"
  50, -40, 90   => "The wheel won it for you"
  50, 0, 40     => "More lucky than clever"
  10, -5, 0     => "The stewards are baffled"
  40, 0, 20     => "More lucky than clever"
  10, 60, 50    => "Won on merit"
  -50, -90, 40  => "Lucky, but outridden"
  -50, -40, -10 => "Outridden"
  -50, -25, -25 => "Outridden"
  -50, 40, -90  => "Robbed by the wheel"
  -50, 0, -40   => "Mostly bad luck"
  -10, 0, 0     => "The stewards are baffled"
  -40, -20, 0   => "Outridden"
}

test "the summary says which way judgment and luck each went" {
  expect summary(account(-50, 42, -95))
    == "You gained 4.2 lengths through judgment, and lost 9.5 lengths through luck."
  expect summary(account(10, 0, 3))
    == "You broke even through judgment, and gained 0.3 lengths through luck. You gained 0.7 lengths that they did not foresee."
}

test "a race that was decided by what the stewards didn't foresee says so" {
  won = account(40, 13, -79)
  expect headline(won) == "The stewards are baffled"
  expect summary(won)
    == "You gained 1.3 lengths through judgment, and lost 7.9 lengths through luck. You gained 10.6 lengths that they did not foresee."

  lost = account(-50, -19, -1)
  expect headline(lost) == "The stewards are baffled"
  expect summary(lost)
    == "You lost 1.9 lengths through judgment, and lost 0.1 lengths through luck. You lost 3.0 lengths that they did not foresee."
}

test "they aren't baffled if Unforeseen only ties with judgment" {
  tied = account(40, 20, 0)
  expect headline(tied) == "Won on merit"
  expect summary(tied) == "You gained 2.0 lengths through judgment, and broke even through luck."
}
