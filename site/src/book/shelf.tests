import json
import random
import test_tabs { BrowserTab, role, wait }
import ../saved { SavedRace }
import ../testing/races { first_turns, race_a, race_b, race_c, race_d }
import ../testing/readings { entry_path, no_races, pressure_button, rows, saved_race, totals }
import ../testing/steps {
  await_stewards, duplicate_of, load, open_book, quiet_tab, run, start_another,
}

with test_tabs

fn stored_entry(tab: BrowserTab, race: SavedRace) -> Entry? {
  file = try tab.stored_file(entry_path(race))
  json.try_decode<Entry>(file.text())
}

test "a race is stored with its last spin, whoever takes it, and there's then none to give up" {
  tab = quiet_tab()
  run(tab, each(race_a(), race_b()))
  expect not tab.is_visible("Ask the stewards")
  expect stored_entry(tab, saved_race(tab))?.turns == saved_race(tab).turns
  tab.click("New race")
  expect not tab.is_visible("This gives up the race that you’re in.")
}

test "a race that's given up is stored, as New race warns" {
  tab = quiet_tab()
  load(tab, race_c())
  unfinished = saved_race(tab)
  tab.click("New race")
  expect tab.screen().contains("It goes in the form book as a loss.")
  tab.click("Cancel")
  expect stored_entry(tab, unfinished) is none
  start_another(tab)
  wait(100ms)
  expect stored_entry(tab, unfinished)?.turns == race_c().turns
}

test "a race that's finished in a save from before the form book is stored" {
  tab = quiet_tab()
  load(tab, race_b())
  expect stored_entry(tab, saved_race(tab))?.rival == :pym
}

fn clear_book(tab: BrowserTab) {
  tab.click("Clear the book")
  tab.click("Clear it")
  wait(100ms)
}

test "clearing asks first, empties every tab for good, and spares a race under way" {
  set_time_limit(240s)
  (first, second) = (quiet_tab(), quiet_tab())
  run(first, race_a())
  load(second, first_turns(race_b(), 6))
  under_way = saved_race(second)
  open_book(first)
  open_book(second)
  first.click("Clear the book")
  first.click("Cancel")
  expect rows(first) == ["Race 1 Mad Jack Won by 17 +5.3 +10.8 0.54"] and rows(second).size == 1

  first.click("The Engine")
  clear_book(first)
  first.click("All rivals")
  expect first.is_visible(no_races) and second.is_visible(no_races)
  expect stored_entry(first, saved_race(first)) is none and saved_race(second) == under_way
  first.reload()
  wait(1s)
  start_another(first)
  open_book(first)
  expect first.is_visible(no_races) and second.is_visible(no_races)

  run(second, SavedRace { ..race_b(), id: under_way.id })
  await_stewards(first)
  expect rows(first) == ["Race 1 Miss Pym Lost by 18 −6.0 −11.4 0.67"]
}

const not_cleared = "The book couldn’t be cleared, because the browser wouldn’t store the change."

test "a clear that a full browser refuses says so, changes nothing, and hides no later race" {
  set_time_limit(240s)
  (first, second) = (quiet_tab(), quiet_tab())
  run(first, race_a())
  open_book(first)
  first.set_storage_full(true)
  clear_book(first)
  first.set_storage_full(false)
  run(second, race_d())
  open_book(second)
  await_stewards(first)
  both: List<Text> = [
    "Race 2 Mad Jack Won by 9 +9.7 −4.8 0.07",
    "Race 1 Mad Jack Won by 17 +5.3 +10.8 0.54",
  ]
  expect rows(first) == both and rows(second) == both
  expect first.texts(role(:alert)) == [not_cleared] and not second.is_visible(role(:alert))
  for tab in [first, second] {
    tab.reload()
    open_book(tab)
    expect rows(tab) == both
  }
}

test "a cleared race stays out when a tab stores it late, and its review closes" {
  set_time_limit(120s)
  (first, second) = (quiet_tab(), quiet_tab())
  load(first, race_c())
  key = entry_path(saved_race(first))
  start_another(first)
  open_book(first)
  first.click("Review race 1")
  late = first.stored_file(key) else panic("the race is stored")
  open_book(second)
  clear_book(second)
  expect first.is_visible(no_races)
  second.store_file(key, late.body)
  second.reload()
  open_book(second)
  expect first.is_visible(no_races) and second.is_visible(no_races)
}

test "a race is entered even if its tab hasn't heard that the book was cleared" {
  set_time_limit(120s)
  tab = quiet_tab()
  load(tab, race_c())
  tab.store(:local, "form-book-volume", "1", is_heard: false)
  start_another(tab)
  wait(100ms)
  tab.reload()
  open_book(tab)
  expect rows(tab) == ["Race 1 Miss Pym Gave up −0.7 +2.6 0.80"]
}

// Enters A, B and C, and returns where A's and B's entries are stored.
fn enter_three(tab: BrowserTab) -> (Text, Text) {
  load(tab, race_a())
  first = entry_path(saved_race(tab))
  load(tab, race_b())
  second = entry_path(saved_race(tab))
  load(tab, race_c())
  start_another(tab)
  (first, second)
}

fn damage(tab: BrowserTab, key: Str, from: Str, to: Str) {
  text = tab.stored_file(key)?.text() else panic("the race is stored")
  expect text.contains(from)
  tab.store_file(key, text.replace(from, to).bytes)
}

test "a damaged entry is left out and counted, and the next race is entered as usual" {
  set_time_limit(480s)
  tab = quiet_tab()
  (_, key) = enter_three(tab)
  (from, to) = each((`{`, "?"), ("kettle", "rivet"), (`"turns":[{`, `"turns":[],"gone":[{`))
  damage(tab, key, from, to)
  open_book(tab)
  expect rows(tab)
    == ["Race 2 Miss Pym Gave up −0.7 +2.6 0.80", "Race 1 Mad Jack Won by 17 +5.3 +10.8 0.54"]
  expect tab.is_visible("1 race couldn’t be read, and is left out.")
  expect totals(tab)[1..3] == ["+4.6", "+13.4"]
  run(tab, race_a())
  open_book(tab)
  expect rows(tab).size == 3 and rows(tab)[0] == "Race 3 Mad Jack Won by 17 +5.3 +10.8 0.54"
  clear_book(tab)
  expect tab.is_visible(no_races) and not tab.screen().contains("couldn’t be read")
}

test "two damaged entries are both counted, and take no numbers" {
  set_time_limit(120s)
  tab = quiet_tab()
  (first, second) = enter_three(tab)
  damage(tab, first, `{`, "?")
  damage(tab, second, "kettle", "rivet")
  open_book(tab)
  expect rows(tab) == ["Race 1 Miss Pym Gave up −0.7 +2.6 0.80"]
  expect tab.is_visible("2 races couldn’t be read, and are left out.")
}

test "a row whose stored figures are damaged is reviewed again" {
  set_time_limit(120s)
  tab = quiet_tab()
  load(tab, race_a())
  open_book(tab)
  damage(tab, entry_path(saved_race(tab)), `"luck":108`, `"luck":8`)
  await_stewards(tab)
  expect rows(tab) == ["Race 1 Mad Jack Won by 17 +5.3 +10.8 0.54"]
}

test "if the browser won't store an entry, the page says so, races on, and stores it later" {
  set_time_limit(120s)
  tab = quiet_tab()
  load(tab, race_c())
  given_up = saved_race(tab)
  expect not tab.is_visible(role(:alert))
  tab.set_storage_full(true)
  start_another(tab)
  tab.click(pressure_button("kettle", 1))
  wait(5s)
  expect tab.has_text(role(:alert), "wouldn’t store the form book") and tab.is_visible("Your turn")
  expect stored_entry(tab, given_up) is none

  tab.set_storage_full(false)
  start_another(tab)
  wait(100ms)
  expect stored_entry(tab, given_up) is not none
  expect not tab.screen().contains("wouldn’t store")
  tab.reload()
  open_book(tab)
  expect rows(tab).size == 2 and rows(tab)[1] == "Race 1 Miss Pym Gave up −0.7 +2.6 0.80"
}

test "a race that the browser refused stays out once another tab has cleared the book" {
  set_time_limit(120s)
  (first, second) = (quiet_tab(), quiet_tab())
  load(first, race_c())
  first.set_storage_full(true)
  start_another(first)
  wait(100ms)
  first.set_storage_full(false)
  open_book(second)
  clear_book(second)
  open_book(first)
  expect first.is_visible(no_races)
}

test "an old save that can't keep its id isn't entered until it can" {
  set_time_limit(120s)
  tab = quiet_tab()
  tab.store(:tab, "race", json.encode(race_a()), is_heard: false)
  tab.set_storage_full(true)
  tab.reload()
  wait(100ms)
  expect tab.screen().contains("couldn't be saved")
  tab.set_storage_full(false)
  tab.reload()
  open_book(tab)
  expect rows(tab).size == 1
}

test "reloads, Back and a duplicated tab add nothing, and the same spins again add one" {
  set_time_limit(240s)
  tab = quiet_tab()
  run(tab, race_a())
  finished = saved_race(tab)
  tab.reload()
  tab.reload()
  tab.visit("/?elsewhere")
  tab.back()
  duplicate = quiet_tab()
  load(duplicate, finished)
  start_another(duplicate)
  open_book(tab)
  expect rows(tab).size == 1
  load(tab, SavedRace { ..finished, id: "" })
  open_book(tab)
  expect rows(tab).size == 2 and totals(tab)[1..3] == ["+10.6", "+21.6"]
}

test "a tab that's duplicated in a race adds its own only if its turns differ" {
  set_time_limit(120s)
  tabs = [quiet_tab(), quiet_tab(), quiet_tab()]
  for tab in tabs { load(tab, SavedRace { ..race_c(), id: "shared" }) }
  tabs[2].click(pressure_button("piston", 1))
  for tab in tabs { start_another(tab) }
  open_book(tabs[0])
  expect rows(tabs[0]).size == 2
}

// Gives one order, and gives up before the rival answers.
fn trot_and_give_up(tab: BrowserTab, horse: Str) {
  tab.click(pressure_button(horse, 1))
  start_another(tab)
}

test "a new tab that's duplicated before its first order enters one race, even after a reload" {
  set_time_limit(120s)
  first = quiet_tab()
  if each(false, true) { first.reload() }
  tabs = [first, duplicate_of(first)]
  for tab in tabs { trot_and_give_up(tab, "kettle") }
  for tab in tabs {
    open_book(tab)
    expect totals(tab)[0] == "0 won, 1 lost"
    expect rows(tab).size == 1 and rows(tab)[0].starts_with("Race 1 Mad Jack Gave up")
  }
}

test "a new tab's copy with another order adds a race, as does a separate tab with the same" {
  set_time_limit(120s)
  first = quiet_tab()
  (second, horse) = if each(true, false) {
    (duplicate_of(first), "piston")
  } else {
    (quiet_tab(), "kettle")
  }

  trot_and_give_up(first, "kettle")
  trot_and_give_up(second, horse)
  open_book(first)
  expect rows(first).size == 2 and totals(first)[0] == "0 won, 2 lost"
}

type Step = give_up | clear | refused_clear | reload

test "whichever tab enters, clears or reloads, with room or none, both list the races that stand" {
  set_time_limit(480s)
  var rng = random.new(each(1, 2)), standing = 0
  tabs = [quiet_tab(), quiet_tab()]
  for tab in tabs { open_book(tab) }

  // Each tab takes every kind of step, and gives up three races.
  var steps = [Step.give_up, :give_up, :give_up, :clear, :refused_clear, :reload].flat_map(step => [
    (0, step),
    (1, step),
  ])
  rng.shuffle(edit steps)
  for (which, step) in steps {
    tab = tabs[which]
    match step {
      :give_up => {
        tab.click("Back to the race")
        trot_and_give_up(tab, "kettle")
        open_book(tab)
        standing += 1
      }
      :clear => {
        clear_book(tab)
        expect not tab.is_visible(role(:alert))
        standing = 0
      }
      :refused_clear => {
        tab.set_storage_full(true)
        clear_book(tab)
        tab.set_storage_full(false)
        if not tab.is_visible(not_cleared) { standing = 0 }
      }
      :reload => {
        tab.reload()
        open_book(tab)
      }
    }

    for reader in tabs { await_stewards(reader) }
    expect rows(tabs[0]).size == standing and rows(tabs[1]) == rows(tabs[0])
  }
}

// Returns false if either last stride hiccups. The rival thinks for 450ms and searches for 10.
fn finish_together(first: BrowserTab, second: BrowserTab) -> Bool {
  load(first, first_turns(race_a(), 16))
  load(second, first_turns(race_b(), 19))
  wait(360ms)
  first.click(pressure_button("piston", 3))
  wait(100ms)
  [first, second].all(tab => saved_race(tab).replay().field.winner() is not none)
}

test "two tabs that finish at the same moment list both races alike, as a new tab does" {
  set_time_limit(480s)
  (first, second) = (quiet_tab(), quiet_tab())
  while not finish_together(first, second) {
    first.click("Form book")
    clear_book(first)
  }

  open_book(first)
  open_book(second)
  listed = rows(first)
  expect listed.map(row => "{row[7..]}").sorted()
    == ["Mad Jack Won by 17 +5.3 +10.8 0.54", "Miss Pym Lost by 18 −6.0 −11.4 0.67"]
  expect rows(second) == listed and totals(second) == totals(first)
  expect totals(first)[..3] == ["1 won, 1 lost", "−0.7", "−0.6"]
  first.close()
  second.close()
  later = quiet_tab()
  open_book(later)
  expect rows(later) == listed and totals(later)[..3] == ["1 won, 1 lost", "−0.7", "−0.6"]
}

test "a race that ends after the clock is put back is still the newest" {
  set_time_limit(120s)
  tab = quiet_tab()
  ahead = Entry.of(first_turns(race_c(), 1), Clock.now() + 8760h, 0)
  tab.store_file("form-book/{ahead.key()}", json.encode(ahead).bytes)
  load(tab, first_turns(race_a(), 2))
  start_another(tab)
  open_book(tab)
  expect rows(tab)[0].starts_with("Race 2 Mad Jack") and rows(tab)[1].starts_with("Race 1 Miss Pym")
}
