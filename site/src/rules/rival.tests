import random
import ./field { field_at, swapped, with_horse }
import ./horse { Horse }
import ./move { Side }
import ./turn { Turn }
import ../testing/fields { stride, trot_home_or_kick, vent, vent_and_trot_home }

test "every rival has a move until the race is over" (field: Field, rival: Rival) {
  expect (rival.decide(field) is none) == (field.winner() is not none)
}

test "every rival gambles when nothing else can win" (rival: Rival) {
  field = field_at(20, 19, 20, 14, to_move: :rival)
  expect rival.decide(field)?.move == some(stride(:rivet, 4))
}

fn winner(yours: Rival, theirs: Rival, seed: Int) -> Side {
  var rng = random.new(seed), field = Field()
  loop {
    if field.winner() is some(side) { return side }
    rider = if field.to_move == :you { yours } else { theirs }
    decision = rider.decide(field) else panic("the race isn't over")
    field = Turn { decision, slot: rng.below(20) }.outcome()
  }
}

test "Miss Pym usually beats Mad Jack, even when he starts" {
  expect List.filled_by(200, seed => winner(:jack, :pym, seed)).count(side => side == :rival) > 120
}

test "The Engine's move is graded best" (field: Field) {
  decision = Rival.engine.decide(field) else return
  expect assess(decision).grade() == :best
}

test "Mad Jack drives his cooler horse flat out, and only vents one that's boiling" {
  field = with_horse(field_at(1, 2, 0, 5, to_move: :rival), :cinder, Horse { at: 9, heat: 9 })
  expect Rival.jack.decide(field)?.move == some(stride(:rivet, 4))
  boiling = with_horse(field, :cinder, Horse { at: 9, heat: 10 })
  expect Rival.jack.decide(boiling)?.move == some(vent(:cinder))
}

test "Miss Pym thinks about your reply, and no further" (field: Field) {
  decision = Rival.pym.decide(field) else return
  chosen = search.prospect(field, decision.move, 2)
  expect search.prospects(field, 2).all(other => other.expected() <= chosen.expected())
}

test "The Engine takes a sure win over a gamble with a better margin" {
  expect Rival.engine.decide(swapped(vent_and_trot_home()))?.move == some(vent(:rivet))
  expect Rival.engine.decide(swapped(trot_home_or_kick()))?.move == some(stride(:rivet, 1))
}

test "Mad Jack and Miss Pym gamble even when they have a sure win" {
  field = swapped(vent_and_trot_home())
  expect Rival.jack.decide(field)?.move == some(stride(:rivet, 4))
  expect Rival.pym.decide(field)?.move == some(stride(:rivet, 1))
}
