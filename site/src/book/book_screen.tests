import json
import test_tabs { BrowserTab, css, role, wait }
import ./entry { Entry, Findings }
import ../saved { SavedRace }
import ../testing/races { first_turns, notes_on, race_a, race_b, race_c }
import ../testing/readings {
  entry_path, no_races, pressure_button, read_line, rows, saved_race, totals,
}
import ../testing/steps {
  await_stewards, load, open_book, quiet_tab, start_another, tab_to, three_races,
}

with test_tabs

test "three races are listed newest first, and one with no turns adds nothing" {
  set_time_limit(120s)
  tab = three_races()
  start_another(tab)
  open_book(tab)
  expect rows(tab) == [
    "Race 3 Miss Pym Gave up −0.7 +2.6 0.80",
    "Race 2 Miss Pym Lost by 18 −6.0 −11.4 0.67",
    "Race 1 Mad Jack Won by 17 +5.3 +10.8 0.54",
  ]
  expect totals(tab)
    == ["1 won, 2 lost", "−1.4", "+2.0", "+3.4", "+4.0", "6, with 9.0 expected", "0.64"]
  expect read_line(tab, "judgment") == [0, 53, -7, -14]
  expect read_line(tab, "luck") == [0, 108, -6, 20]
}

test "the choice of rival governs the book, and races keep their numbers" {
  set_time_limit(120s)
  tab = three_races()
  open_book(tab)
  tab.click("Miss Pym")
  expect rows(tab)
    == ["Race 3 Miss Pym Gave up −0.7 +2.6 0.80", "Race 2 Miss Pym Lost by 18 −6.0 −11.4 0.67"]
  expect totals(tab)
    == ["0 won, 2 lost", "−6.7", "−8.8", "+2.5", "−13.0", "5, with 5.0 expected", "0.70"]
  expect read_line(tab, "judgment") == [0, -60, -67]
  expect tab.texts(css(".chart .count")) == ["Race", "2", "3"]
  tab.click("The Engine")
  expect tab.is_visible(no_races) and rows(tab).is_empty() and totals(tab).is_empty()
  tab.click("All rivals")
  expect rows(tab).size == 3
}

test "the latest ten races get a figure of their own once there are more than ten" {
  set_time_limit(240s)
  tab = quiet_tab()
  load(tab, race_b())
  for _ in 0..10 { load(tab, race_a()) }
  open_book(tab)
  expect rows(tab).size == 11 and totals(tab)[6..] == ["0.56", "0.54"]
  tab.click("Mad Jack")
  expect rows(tab).size == 10 and totals(tab)[6..] == ["0.54"]
}

test "the totals and the chart leave out a race until the stewards have finished with it" {
  set_time_limit(120s)
  tab = quiet_tab()
  load(tab, race_a())
  open_book(tab)
  load(tab, race_c())
  start_another(tab)
  tab.click("Form book")
  expect rows(tab)[0] == "Race 2 Miss Pym Gave up Stewards conferring…"
  expect totals(tab)
    == ["1 won, 0 lost", "+5.3", "+10.8", "+0.9", "+17.0", "1, with 4.1 expected", "0.54"]
  expect read_line(tab, "luck") == [0, 108]
  await_stewards(tab)
  expect totals(tab)[..3] == ["1 won, 1 lost", "+4.6", "+13.4"]
}

test "a row waits for the stewards, and then keeps their figures through a reload" {
  set_time_limit(120s)
  tab = quiet_tab()
  load(tab, race_a())
  start_another(tab)
  tab.click("Form book")
  expect rows(tab) == ["Race 1 Mad Jack Won by 17 Stewards conferring…"]
  expect totals(tab) == ["0 won, 0 lost", "0.0", "0.0", "0.0", "0.0", "0, with 0.0 expected", "–"]
  await_stewards(tab)
  tab.reload()
  wait(100ms)
  tab.click("Form book")
  expect rows(tab) == ["Race 1 Mad Jack Won by 17 +5.3 +10.8 0.54"]
}

test "keys give no orders in the book, and leaving it returns to the race" {
  tab = quiet_tab()
  load(tab, first_turns(race_a(), 2))
  before = saved_race(tab)
  open_book(tab)
  expect tab.is_visible(no_races) and tab.is_focused(css(".book h2"))
  tab.press("1")
  tab.click("Back to the race")
  expect saved_race(tab) == before and tab.is_visible("Your turn") and tab.is_focused("Form book")
  tab.press("1")
  expect saved_race(tab).turns.size == 3
}

test "leaving the book returns to the review, and a new race leaves both" {
  set_time_limit(120s)
  tab = quiet_tab()
  load(tab, race_a())
  tab.click("Ask the stewards")
  open_book(tab)
  wait(1s)
  tab.click("Back to the review")
  expect tab.texts(css(".review h2")) == ["More lucky than clever"]
  open_book(tab)
  start_another(tab)
  expect tab.is_visible("Your turn")
}

test "the rival takes one turn, and no more, while you look through the book" {
  set_time_limit(120s)
  tab = book_of(1)
  load(tab, first_turns(race_a(), 3))
  before = saved_race(tab)
  open_book(tab)
  for key in ["1", "q", "5"] {
    tab.click("Mad Jack")
    wait(3s)
    tab.press(key)
  }

  tab.click("Back to the race")
  after = saved_race(tab)
  expect after.turns.size == 4 and first_turns(after, 3) == before and tab.is_visible("Your turn")
}

// A tab that has given up this many races, each after one turn.
fn book_of(count: Int) -> BrowserTab {
  tab = quiet_tab()
  for _ in 0..count {
    tab.click(pressure_button("kettle", 1))
    start_another(tab)
  }

  tab
}

test "a long book has pages, and an old race leads back to its own" {
  set_time_limit(240s)
  tab = book_of(27)
  open_book(tab)
  expect rows(tab).size == 25 and totals(tab)[0] == "0 won, 27 lost"
  tab.click("Next page")
  expect tab.texts(css(".book tbody button")) == ["Race 2", "Race 1"]
  tab.click("Review race 1")
  await_stewards(tab)
  tab.click("Back to the book")
  expect rows(tab).size == 2 and tab.is_focused("Review race 1")
  tab.resize(390, 800)
  expect not tab.overflows_horizontally(css("html"))
}

// A tab whose book has this many races with A's turns, which the stewards have finished with.
fn book_of_race_a(count: Int) -> BrowserTab {
  tab = quiet_tab()
  findings = Findings.of(notes_on(race_a()))
  for i in 0..count {
    race = SavedRace { ..race_a(), id: "copy-{i}" }
    reviewed = Entry { ..Entry.of(race, Clock.now(), 0), findings }
    tab.store_file(entry_path(race), json.encode(reviewed).bytes)
  }

  tab.reload()
  tab
}

test "the chart numbers no more than ten of its races, evenly spaced" {
  set_time_limit(120s)
  (count, numbers) =
    each((10, "1 2 3 4 5 6 7 8 9 10"), (11, "2 4 6 8 10"), (27, "3 6 9 12 15 18 21 24 27"))
  tab = book_of_race_a(count)
  open_book(tab)
  expect tab.texts(css(".chart .count")).join(" ") == "Race {numbers}"
}

test "once you've left the book, it opens with all rivals again, and on its first page" {
  set_time_limit(120s)
  tab = book_of_race_a(27)
  open_book(tab)
  tab.click("Mad Jack")
  tab.click("Next page")
  expect rows(tab).size == 2
  tab.click("Back to the race")
  open_book(tab)
  expect tab.texts(css(".segmented [aria-pressed=true]")) == ["All rivals"]
  expect rows(tab).size == 25 and rows(tab)[0].starts_with("Race 27 ")
}

test "the book can be opened, read, cleared and left by keyboard" {
  set_time_limit(120s)
  tab = book_of(1)
  for control in ["Form book", "Mad Jack", "Review race 1", "Back to the book"] {
    tab_to(tab, control)
    tab.press("enter")
    await_stewards(tab)
  }

  expect tab.attribute("Mad Jack", "aria-pressed") == some("true") and rows(tab).size == 1
  tab_to(tab, "Clear the book")
  tab.press("enter")
  tab.press("escape")
  expect rows(tab).size == 1 and tab.is_focused("Clear the book")
  tab.press("enter")
  tab_to(tab, "Clear it")
  tab.press("enter")
  expect tab.is_visible(no_races) and not tab.is_visible(role(:dialog))
  tab_to(tab, "Back to the race")
  tab.press("enter")
  expect tab.is_visible("Your turn")
}

test "the book and an old review fit from a phone to a laptop" {
  set_time_limit(120s)
  tab = quiet_tab()
  load(tab, race_b())
  load(tab, first_turns(race_a(), 2))
  open_book(tab)
  widths = [390, 320, 600, 768, 769, 1001, 1280]
  for width in widths {
    tab.resize(width, 800)
    expect not tab.overflows_horizontally(css("html, .totals, div:has(> table), tbody td"))
  }

  tab.click("Review race 1")
  await_stewards(tab)
  for width in widths {
    tab.resize(width, 800)
    expect not tab.overflows_horizontally(css("html"))
  }
}

test "random steps in the book break nothing" {
  set_time_limit(120s)
  tab = book_of(3)
  open_book(tab)
  tab.run_random_steps(40)
  expect tab.is_visible("Form book")
}
