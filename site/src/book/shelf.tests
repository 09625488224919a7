import json
import test_tabs { BrowserTab, wait }
import ./cases { first_turns, load, quiet_tab, race_a, race_b, race_c, run, start_another }
import ../helpers { saved_race }

with test_tabs

fn stored_entry(tab: BrowserTab, race: SavedRace) -> Entry? {
  file = try tab.stored_file("form-book/{Entry.of(race, Clock.now()).key()}")
  json.try_decode<Entry>(file.text())
}

test "a race is stored with its last spin, whoever takes it, and there's then none to give up" {
  tab = quiet_tab()
  run(tab, each(race_a(), race_b()))
  expect not tab.is_visible("Ask the stewards")
  expect stored_entry(tab, saved_race(tab))?.turns == saved_race(tab).turns
  tab.click("New race")
  expect not tab.is_visible("This gives up the race that you’re in.")
}

test "a race that's given up is stored, as New race warns" {
  tab = quiet_tab()
  load(tab, race_c())
  unfinished = saved_race(tab)
  tab.click("New race")
  expect tab.screen().contains("It goes in the form book as a loss.")
  tab.click("Cancel")
  expect stored_entry(tab, unfinished) is none
  start_another(tab)
  wait(100ms)
  expect stored_entry(tab, unfinished)?.turns == race_c().turns
}

test "a race that's finished in a save from before the form book is stored" {
  tab = quiet_tab()
  load(tab, race_b())
  expect stored_entry(tab, saved_race(tab))?.rival == :pym
}
