import random
import ./field { field_at, stride }
import ./move { Side }
import ./turn { Turn }

test "every rival has a move until the race is over" (field: Field, rival: Rival) {
  expect (rival.decide(field) is none) == (field.winner() is not none)
}

test "every rival gambles when nothing else can win" (rival: Rival) {
  field = field_at(20, 19, 20, 14, to_move: :rival)
  expect rival.decide(field)?.move == some(stride(:rivet, 4))
}

fn winner(yours: Rival, theirs: Rival, seed: Int) -> Side {
  var rng = random.new(seed), field = Field()
  loop {
    if field.winner() is some(side) { return side }
    rider = if field.to_move == :you { yours } else { theirs }
    decision = rider.decide(field) else panic("the race isn't over")
    field = Turn { decision, slot: rng.below(20) }.outcome()
  }
}

test "Miss Pym usually beats Mad Jack, even when he starts" {
  expect List.filled_by(200, seed => winner(:jack, :pym, seed)).count(side => side == :rival) > 120
}
