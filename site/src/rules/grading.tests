import ./field { field_at, stride, vent, with_horse }
import ./horse { Horse }
import ./turn { decide }

expect [0, 1, 5, 6, 14, 15].map(grade_for)
  == [:best, :sound, :sound, :doubtful, :doubtful, :mistake]

test "playing safe when only a gamble can win is a mistake" {
  // The gamble is worth -0.8, and three safe lengths lose by three.
  assessment = assess(decide(field_at(20, 14, 20, 19), stride(:piston, 1)))
  expect assessment.best().move == stride(:piston, 4)
  expect assessment.cost() == 22 and assessment.grade() == :mistake
  expect assessment.luck(false) == 0
}

test "the only way to win is never marked down, however long the odds" {
  (heat, out) = (each(0..=10), each(4..=6))
  field = with_horse(field_at(20, 0, 20, 19), :piston, Horse { at: 20 - out, heat })
  expect assess(decide(field, stride(:piston, out - 2))).grade() is :best | :sound
}

test "in these finishes, with Cinder far back, a safe trot home is graded best or sound" {
  (behind, heat) = (each(1..=8), each(0, 5, 10))
  field = with_horse(field_at(20, 17, 3, 0), :rivet, Horse { at: 17 - behind, heat })
  expect assess(decide(field, stride(:piston, 1))).grade() is :best | :sound
}

test "grades go by the margin, so a certain win can be a mistake" {
  // Rivet can't get home in one stride, so Piston can vent and then trot home at no risk.
  hot = with_horse(field_at(20, 0, 20, 0), :piston, Horse { at: 18, heat: 3 })
  field = with_horse(hot, :rivet, Horse { at: 13, is_aside: true })
  assessment = assess(decide(field, vent(:piston)))
  expect assessment.chosen.expected() > 0 and assessment.grade() == :mistake
}
