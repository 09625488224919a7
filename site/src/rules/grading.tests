import ./field { Field, field_at, with_horse }
import ./horse { Horse }
import ./move { Move }
import ../testing/fields { decide, stride, trot_home_or_kick, vent, vent_and_trot_home }

expect [0, 1, 5, 6, 14, 15].map(grade_for)
  == [:best, :sound, :sound, :doubtful, :doubtful, :mistake]

test "playing safe when only a gamble can win is a mistake" {
  // The gamble is worth -0.8, and three safe lengths lose by three.
  assessment = assess(decide(field_at(20, 14, 20, 19), stride(:piston, 1)))
  expect assessment.best().move == stride(:piston, 4)
  expect assessment.cost() == 22 and assessment.grade() == :mistake
  expect assessment.luck(false) == 0
}

test "the only way to win is never marked down, however long the odds" {
  (heat, out) = (each(0..=10), each(4..=6))
  field = with_horse(field_at(20, 0, 20, 19), :piston, Horse { at: 20 - out, heat })
  expect assess(decide(field, stride(:piston, out - 2))).grade() is :best | :sound
}

test "in these finishes, with Cinder far back, a safe trot home is graded best or sound" {
  (behind, heat) = (each(1..=8), each(0, 5, 10))
  field = with_horse(field_at(20, 17, 3, 0), :rivet, Horse { at: 17 - behind, heat })
  expect assess(decide(field, stride(:piston, 1))).grade() is :best | :sound
}

// A move's expected margin, its cost and its grade.
fn marks(field: Field, move: Move) -> (Tenths, Tenths, Grade) {
  assessment = assess(decide(field, move))
  (assessment.chosen.expected(), assessment.cost(), assessment.grade())
}

test "a vent that makes the win sure is best, though a gamble has a better margin" {
  field = vent_and_trot_home()
  expect marks(field, vent(:piston)) == (40, 0, :best)
  expect marks(field, stride(:piston, 1)) == (64, 1, :sound)
  expect assess(decide(field, vent(:piston))).options[..2].map(option => option.move)
    == [vent(:piston), stride(:piston, 1)]
}

test "passing up a trot home costs 0.1 lengths, for an equal margin or a better one" {
  expect [1, 2, 3, 4].map(pressure => marks(trot_home_or_kick(), stride(:piston, pressure)))
    == [(20, 0, :best), (20, 1, :sound), (21, 1, :sound), (24, 1, :sound)]
}

test "a vent is still a mistake if the rival could get home first" {
  field = with_horse(field_at(20, 0, 20, 14), :piston, Horse { at: 18, heat: 3 })
  expect marks(field, stride(:piston, 1)) == (54, 0, :best)
  expect marks(field, vent(:piston)) == (0, 54, :mistake)
}

test "two sure wins are both best, and other moves cost what they fall short by" {
  field = field_at(18, 19, 20, 10)
  expect marks(field, stride(:kettle, 1)) == (55, 0, :best)
  expect marks(field, stride(:piston, 1)) == (55, 0, :best)
  expect marks(field, stride(:kettle, 3)) == (48, 7, :doubtful)
  expect marks(field, stride(:piston, 4)) == (36, 19, :mistake)
}

fn sure_wins(field: Field) -> List<Move> {
  assess(decide(field, field.moves()[0])).options
    .filter(option => option.is_sure_win)
    .map(option => option.move)
}

test "a sure win has to outlast every spin and every reply" {
  expect sure_wins(vent_and_trot_home()) == [vent(:piston)]
  expect sure_wins(trot_home_or_kick()) == [stride(:piston, 1)]
  expect sure_wins(field_at(18, 19, 20, 10)) == [stride(:kettle, 1), stride(:piston, 1)]

  // Rivet could get home first.
  expect sure_wins(with_horse(vent_and_trot_home(), :rivet, Horse { at: 14 })).is_empty()

  // Rivet could blow Kettle aside, from where a trot gets home from 19 but not from 18.
  steaming = Horse { at: 16, heat: 1 }
  expect sure_wins(with_horse(field_at(18, 19, 0, 0), :rivet, steaming)) == [stride(:kettle, 1)]
}

test "a certain win that's five turns off isn't recognized" {
  // The rival is too far back to interfere while Kettle vents and both horses trot home.
  field = with_horse(field_at(0, 19, 1, 0), :kettle, Horse { at: 18, heat: 3 })
  expect sure_wins(field).is_empty() and marks(field, vent(:kettle)).2 == :mistake
}
