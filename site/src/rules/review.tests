import random
import ./field { field_at }
import ./rival { Rival }
import ../testing/fields { note_of, stride }

test "a good gamble that fails is still the best move, and the loss is luck" {
  field = field_at(20, 14, 20, 19)
  (won, lost) = (note_of(field, stride(:piston, 4), 5), note_of(field, stride(:piston, 4), 4))
  expect won.grade() == :best and won.gains() == Gains { judgment: 0, luck: 18 }
  expect lost.grade() == :best and lost.gains() == Gains { judgment: 0, luck: -52 }
}

test "the rival's slips and hiccups are your gains" {
  field = field_at(20, 19, 20, 14, to_move: :rival)
  expect note_of(field, stride(:rivet, 1), 0).gains() == Gains { judgment: 22, luck: 0 }
  expect note_of(field, stride(:rivet, 4), 0).gains() == Gains { judgment: 0, luck: 52 }
}

test "the ledger and the chart of a short finish" {
  // You give away 2.2 lengths. The rival then takes a needless 5% risk, and hiccups.
  first = note_of(field_at(20, 14, 20, 19), stride(:piston, 1), 0)
  second = note_of(first.turn.outcome(), stride(:rivet, 2), 0)
  third = note_of(second.turn.outcome(), stride(:piston, 4), 19)
  notes = [first, second, third]
  totals = ledger(notes)
  expect totals.margin == 10
  expect totals.your_choices == -22 - third.cost() and totals.rival_choices == second.cost()
  expect totals.your_spins == third.luck() and totals.rival_spins == -second.luck()
  expect running_gains(notes)[..2] == [Gains {}, Gains { judgment: -22 }]
}

test "no turns make an empty ledger" {
  expect ledger([]).unforeseen() == 0 and running_gains([]) == [Gains {}]
}

fn review_a_race(seed: Int) -> Ledger {
  var rng = random.new(seed), field = Field(), notes = List<Note>()
  while (if field.to_move == :you { Rival.pym } else { Rival.jack }).decide(field)
      is some(decision) {
    turn = Turn { decision, slot: rng.below(20) }
    notes.push(Note(turn))
    field = turn.outcome()
  }

  ledger(notes)
}

// The unforeseen part is just what's left over, so it would hide any slip in the other two.
test "judgment and luck explain most of the margin, and credit the better rider" {
  set_time_limit(120s)
  ledgers = List.filled_by(6, seed => review_a_race(seed))
  expect 4 * ledgers.sum(each => each.unforeseen().abs()) < ledgers.sum(each => each.margin.abs())
  expect ledgers.all(each => each.judgment() > 0)
}
