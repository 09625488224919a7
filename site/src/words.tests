import ./rules/field { field_at, with_horse }
import ./rules/turn { Slot }
import ./testing/fields { decide, stride, vent }

fn told(field: Field, move: Move, slot: Slot) -> Text {
  commentary(Turn { decision: decide(field, move), slot })
}

test "the commentary says what a stride did" {
  field = field_at(10, 17, 14, 8)
  expect told(field, stride(:kettle, 1), 0) == "Kettle trots to 13."
  expect told(field, stride(:kettle, 2), 1) == "Kettle canters to 14, and jostles Cinder back 1."
  expect told(field, stride(:piston, 4), 5) == "Piston is home!"
}

test "the commentary says whom a hiccup kicked" {
  field = field_at(10, 19, 14, 8)
  expect told(field, stride(:kettle, 3), 2)
    == "Hic! Kettle misfires at 15%, and kicks Rivet back 3."
  expect told(field, stride(:piston, 4), 4) == "Hic! Piston misfires at 25%, and kicks thin air."
}

test "the commentary says whom a vent blew aside" {
  hot = Horse { at: 10, heat: 1 }
  expect told(with_horse(field_at(0, 0, 12, 8), :kettle, hot), vent(:kettle), 0)
    == "Kettle vents, and blows Cinder and Rivet aside."
  expect told(with_horse(Field(), :kettle, hot), vent(:kettle), 0)
    == "Kettle vents, and cools right down."
}

test "the result says who won, and by how far" {
  for left in 1..=20 {
    margin = if left == 1 { "1 length" } else { "{left} lengths" }
    expect result(field_at(20, 20, 20, 20 - left), :pym) == "You beat Miss Pym by {margin}."
    expect result(field_at(20 - left, 20, 20, 20), :pym) == "Miss Pym beat you by {margin}."
  }
}
