import ./cases { first_turns, race_a, race_c }
import ./tally { notes_on }
import ../helpers { clean, red }
import ../rules/field { stride }

fn key_of(race: SavedRace, id: Str = "one") -> Text {
  Entry.of(SavedRace { ..race, id }, Clock.now(), 0).key()
}

fn key_after(turn: SavedTurn) -> Text { key_of(SavedRace { turns: [turn] }) }

test "a key is shared just by the same race with the same turns" {
  first = key_of(race_a())
  expect Entry.of(SavedRace { ..race_a(), id: "one" }, Clock.now() + 1s, 0).key() == first
  expect key_of(race_a(), id: "two") != first and key_of(first_turns(race_a(), 16)) != first
  expect key_after(clean(stride(:kettle, 2))) != key_after(red(stride(:kettle, 2)))
  expect key_after(clean(stride(:kettle, 2))) != key_after(clean(stride(:kettle, 3)))
  expect key_after(clean(stride(:kettle, 2))) != key_after(clean(stride(:piston, 2)))
}

test "a spin that's never shown doesn't make another turn" {
  expect key_after(clean(stride(:kettle, 1))) == key_after(red(stride(:kettle, 1)))
}

test "a race that was taken up from before a bad turn is entered without it" {
  saved = SavedRace { ..race_c(), turns: race_c().turns + [clean(stride(:rivet, 1))] }
  expect Entry.of(saved, Clock.now(), 0).turns == race_c().turns
}

test "findings hold for their own turns, until a figure is damaged" {
  findings = Findings.of(notes_on(race_c()))
  stored = json.decode<Findings>(json.encode(findings))
  expect stored.tally_for(race_c().replay()) == some(findings.tally)
  expect stored.tally_for(first_turns(race_c(), 5).replay()) is none
  damaged = Findings { ..stored, tally: Tally { ..stored.tally, luck: 27 } }
  expect damaged.tally_for(race_c().replay()) is none
}
