import ./field { field_at }
import ../testing/fields { note_of, stride }

test "each highlight is your own strongest example, if there is one" {
  field = field_at(20, 14, 20, 19)
  notes = [
    note_of(field_at(20, 19, 20, 14, to_move: :rival), stride(:rivet, 1), 0),
    note_of(field, stride(:piston, 2), 19),
    note_of(field, stride(:piston, 4), 0),
    note_of(field, stride(:piston, 1), 0),
    note_of(field, stride(:piston, 4), 19),
  ]
  expect Highlight.all.map(kind => kind.find(notes)) == [some(3), some(2), none]
  expect Highlight.all.all(kind => kind.find([notes[0], notes[4]]) is none)
}

test "you only got away with a poor choice if the wheel paid for all of it" {
  // Pressure 3 would do, so pressure 4 gives away 0.6 lengths. A clean spin is then worth 1.5.
  field = field_at(20, 15, 20, 19)
  expect Highlight.poor_but_lucky.find([note_of(field, stride(:piston, 4), 19)]) == some(0)
  expect Highlight.poor_but_lucky.find([note_of(field, stride(:piston, 4), 0)]) is none
}
