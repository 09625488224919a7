import json
import test_tabs { BrowserTab, wait }
import ./cases {
  await_stewards, first_turns, load, no_races, open_book, rows, quiet_tab, race_a, race_b, race_c,
  run, start_another,
}
import ../helpers { saved_race }

with test_tabs

fn stored_entry(tab: BrowserTab, race: SavedRace) -> Entry? {
  file = try tab.stored_file("form-book/{Entry.of(race, Clock.now(), 0).key()}")
  json.try_decode<Entry>(file.text())
}

test "a race is stored with its last spin, whoever takes it, and there's then none to give up" {
  tab = quiet_tab()
  run(tab, each(race_a(), race_b()))
  expect not tab.is_visible("Ask the stewards")
  expect stored_entry(tab, saved_race(tab))?.turns == saved_race(tab).turns
  tab.click("New race")
  expect not tab.is_visible("This gives up the race that you’re in.")
}

test "a race that's given up is stored, as New race warns" {
  tab = quiet_tab()
  load(tab, race_c())
  unfinished = saved_race(tab)
  tab.click("New race")
  expect tab.screen().contains("It goes in the form book as a loss.")
  tab.click("Cancel")
  expect stored_entry(tab, unfinished) is none
  start_another(tab)
  wait(100ms)
  expect stored_entry(tab, unfinished)?.turns == race_c().turns
}

test "a race that's finished in a save from before the form book is stored" {
  tab = quiet_tab()
  load(tab, race_b())
  expect stored_entry(tab, saved_race(tab))?.rival == :pym
}

fn clear_book(tab: BrowserTab) {
  tab.click("Clear the book")
  tab.click("Clear it")
  wait(100ms)
}

test "case 7: clearing asks first, empties every tab for good, and spares a race under way" {
  set_time_limit(240s)
  (first, second) = (quiet_tab(), quiet_tab())
  run(first, race_a())
  load(second, first_turns(race_b(), 6))
  under_way = saved_race(second)
  open_book(first)
  open_book(second)
  first.click("Clear the book")
  first.click("Cancel")
  expect rows(first) == ["Race 1 Mad Jack Won by 17 +5.3 +10.8 0.54"] and rows(second).size == 1

  first.click("The Engine")
  clear_book(first)
  first.click("All rivals")
  expect first.is_visible(no_races) and second.is_visible(no_races)
  expect stored_entry(first, saved_race(first)) is none and saved_race(second) == under_way
  first.reload()
  wait(1s)
  start_another(first)
  open_book(first)
  expect first.is_visible(no_races) and second.is_visible(no_races)

  run(second, SavedRace { ..race_b(), id: under_way.id })
  await_stewards(first)
  expect rows(first) == ["Race 1 Miss Pym Lost by 18 −6.0 −11.4 0.67"]
}

test "a cleared race stays out when a tab stores it late, and its review closes" {
  set_time_limit(120s)
  (first, second) = (quiet_tab(), quiet_tab())
  load(first, race_c())
  key = "form-book/{Entry.of(saved_race(first), Clock.now(), 0).key()}"
  start_another(first)
  open_book(first)
  first.click("Review race 1")
  late = first.stored_file(key) else panic("the race is stored")
  open_book(second)
  clear_book(second)
  expect first.is_visible(no_races)
  second.store_file(key, late.body)
  second.reload()
  open_book(second)
  expect first.is_visible(no_races) and second.is_visible(no_races)
}

test "a race is entered even if its tab hasn't heard that the book was cleared" {
  set_time_limit(120s)
  tab = quiet_tab()
  load(tab, race_c())
  tab.store(:local, "form-book-volume", "1", is_heard: false)
  start_another(tab)
  wait(100ms)
  tab.reload()
  open_book(tab)
  expect rows(tab) == ["Race 1 Miss Pym Gave up −0.7 +2.6 0.80"]
}
