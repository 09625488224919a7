import ../testing/races { first_turns, followed_by, notes_on, race_a, race_c, written }

fn key_of(race: SavedRace, id: Str = "one") -> Text {
  Entry.of(SavedRace { ..race, id }, Clock.now(), 0).key()
}

fn key_after(turn: Str) -> Text { key_of(written(:jack, [turn])) }

test "a key is shared just by the same race with the same turns" {
  first = key_of(race_a())
  expect Entry.of(SavedRace { ..race_a(), id: "one" }, Clock.now() + 1s, 0).key() == first
  expect key_of(race_a(), id: "two") != first and key_of(first_turns(race_a(), 16)) != first
  expect key_after("Kettle 2") != key_after("Kettle 2, hiccup")
  expect key_after("Kettle 2") != key_after("Kettle 3")
  expect key_after("Kettle 2") != key_after("Piston 2")
}

test "a spin that's never shown doesn't make another turn" {
  expect key_after("Kettle 1") == key_after("Kettle 1, hiccup")
}

test "a race that was taken up from before a bad turn is entered without it" {
  saved = followed_by(race_c(), "Rivet 1")
  expect Entry.of(saved, Clock.now(), 0).turns == race_c().turns
}

test "findings hold for their own turns, until a figure is damaged" {
  findings = Findings.of(notes_on(race_c()))
  stored = json.decode<Findings>(json.encode(findings))
  expect stored.tally_for(race_c().replay()) == some(findings.tally)
  expect stored.tally_for(first_turns(race_c(), 5).replay()) is none
  damaged = Findings { ..stored, tally: Tally { ..stored.tally, luck: 27 } }
  expect damaged.tally_for(race_c().replay()) is none
}
