// What the page's tests do to a tab.
import json
import test_tabs { BrowserTab, becomes_true, css, open_blank_tab, wait }
import ./races { first_turns, race_a, race_b, race_c }
import ./readings { pressure_button, saved_race }
import ../rules/rival { Rival }
import ../saved { SavedRace }

// The sound is off and there are few frames, so that a long wait is quick to test.
pub fn quiet_tab() -> BrowserTab {
  tab = open_blank_tab()
  tab.store(:local, "sound", "false")
  tab.visit("/")
  tab.set_frame_rate(4)
  tab
}

// As a browser's Duplicate does, this opens the page with a copy of all that the tab has stored.
pub fn duplicate_of(original: BrowserTab) -> BrowserTab {
  tab = open_blank_tab()
  for key in original.stored_keys(:tab) { tab.store(:tab, key, original.stored(:tab, key)) }
  tab.visit("/")
  tab.set_frame_rate(4)
  tab
}

// Opens the page afresh, with this race as the tab's own. One with no id is as the page before the
// form book saved it, and is entered if it's finished.
pub fn load(tab: BrowserTab, race: SavedRace) {
  without_id = `{"rival":` + json.encode(race.rival) + `,"turns":` + json.encode(race.turns) + "}"
  tab.store(
    :tab,
    "race",
    if race.id.is_empty() { without_id } else { json.encode(race) },
    is_heard: false,
  )
  tab.visit("/")
  wait(100ms)
}

// Loads the race in a new tab, which has the sound on and every frame.
pub fn open_race(race: SavedRace) -> BrowserTab {
  tab = open_blank_tab()
  load(tab, race)
  tab
}

// Takes the race's last turn on the page, which is still showing it afterward. Nothing can load
// the wheel, so after a hiccup this takes the race up again from just before.
pub fn run(tab: BrowserTab, race: SavedRace) {
  final = race.turns[race.turns.size - 1].move
  loop {
    load(tab, first_turns(race, race.turns.size - 1))
    if final.runner.side == :you and final.order is :stride(level) {
      tab.click(pressure_button(final.runner.name, level))
    }

    wait(500ms)
    expect saved_race(tab).turns.map(turn => turn.move) == race.turns.map(turn => turn.move)
    if saved_race(tab).replay().field.winner() is not none { return }
  }
}

// Gives Kettle pressure 2 on every turn, and then Piston.
pub fn ride_to_finish(tab: BrowserTab) {
  while tab.count(css(".finish")) == 0 {
    tab.click(
      pressure_button(if tab.count(css(".kettle .order")) > 0 { "kettle" } else { "piston" }, 2)
    )
    wait(6s)
  }
}

pub fn start_another(tab: BrowserTab, rival: Rival = :jack) {
  tab.click("New race")
  tab.click("Race {rival.label}")
}

pub fn tab_to(tab: BrowserTab, target: Str) {
  for _ in 0..20 {
    if tab.is_focused(target) { return }
    tab.press("tab")
  }

  expect tab.is_focused(target)
}

pub fn ask_stewards(tab: BrowserTab) {
  expect becomes_true(10s, () => tab.is_visible("Ask the stewards"))
  tab.click("Ask the stewards")
  expect becomes_true(10s, () => tab.is_visible(css(".account")))
}

pub fn open_review(race: SavedRace) -> BrowserTab {
  tab = open_race(race)
  ask_stewards(tab)
  tab
}

// The first turn is 1, as it is on the page.
pub fn inspect(tab: BrowserTab, turn: Int) { tab.type(css(".stepper input"), "{turn - 1}") }

pub fn await_stewards(tab: BrowserTab) {
  wait(100ms)
  expect becomes_true(60s, () => not tab.has_text(css("main"), "conferring"))
}

pub fn open_book(tab: BrowserTab) {
  tab.click("Form book")
  await_stewards(tab)
}

pub fn open_old(tab: BrowserTab, number: Int) {
  tab.click("Review race {number}")
  await_stewards(tab)
}

// Runs A, B and C without asking the stewards, and starts B while A is still being shown.
pub fn three_races() -> BrowserTab {
  tab = quiet_tab()
  run(tab, race_a())
  expect not tab.is_visible("Ask the stewards")
  start_another(tab, rival: :pym)
  run(tab, race_b())
  load(tab, race_c())
  start_another(tab, rival: :engine)
  tab
}
