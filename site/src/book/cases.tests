// The races that the owner wrote out, and steps that the form book's tests share.
import json
import test_tabs { BrowserTab, becomes_true, css, open_blank_tab, wait }
import ../helpers { clean, pressure, red, saved_race }
import ../rules/move { Move, Pressure, Runner }
import ../rules/rival { Rival }
import ../saved { SavedRace, SavedTurn }

pub fn race_a() -> SavedRace {
  written(:jack, [
    "Kettle 3; Cinder 4, hiccup; Kettle 3; Rivet 4; Kettle 4; Cinder 4; Piston 4; Rivet 4",
    "Kettle 4; Cinder 4, hiccup; Piston 3, hiccup; Cinder vents; Piston 3; Cinder 4; Piston 2",
    "Cinder 4; Piston 3",
  ])
}

pub fn race_b() -> SavedRace {
  written(:pym, [
    "Kettle 3; Cinder 3; Piston 3, hiccup; Cinder 4; Kettle 4; Cinder 4, hiccup; Kettle 3, hiccup",
    "Cinder vents; Piston 3, hiccup; Cinder 2; Piston 3; Rivet 4; Kettle 4, hiccup; Rivet 4",
    "Kettle 2; Rivet 4; Piston 3; Cinder 3; Kettle 2; Rivet 1",
  ])
}

pub fn race_c() -> SavedRace {
  written(:pym, ["Piston 2; Cinder 4, hiccup; Kettle 4, hiccup; Rivet 2; Kettle 2; Rivet vents"])
}

pub fn race_d() -> SavedRace {
  written(:jack, [
    "Kettle 3; Cinder 4; Kettle 1; Rivet 4; Kettle 4; Cinder 4; Kettle 4; Rivet 4; Piston 4",
    "Cinder 4; Piston 4; Cinder vents; Piston 4; Cinder 4; Piston 1, hiccup; Rivet 4, hiccup",
    "Piston vents; Rivet vents; Piston 1",
  ])
}

pub fn race_e() -> SavedRace {
  written(:jack, [
    "Kettle 3, hiccup; Cinder 4, hiccup; Piston 3; Rivet 4; Kettle 4; Cinder 4, hiccup",
    "Piston 4, hiccup; Rivet 4; Kettle vents; Cinder 4; Piston vents; Cinder vents; Kettle 2",
    "Cinder 4; Kettle 2; Cinder 4, hiccup; Kettle 4; Cinder 4, hiccup; Piston 4; Cinder vents",
    "Piston 4; Cinder 4, hiccup; Piston vents; Cinder 4, hiccup; Piston 2; Cinder 4, hiccup",
    "Kettle 2; Cinder vents; Piston 1, hiccup; Cinder 4; Piston 1",
  ])
}

pub fn race_f() -> SavedRace {
  written(:jack, [
    "Kettle 3; Cinder 4; Piston 4; Rivet 4; Kettle 2; Cinder 4; Kettle vents; Rivet 4, hiccup",
    "Kettle 4; Cinder 4, hiccup; Piston vents; Cinder vents; Piston 4; Cinder 4; Kettle 4",
    "Cinder 4, hiccup; Piston 3; Cinder 4; Piston vents; Rivet 4; Piston 2; Rivet vents; Piston 1",
    "Rivet 4",
  ])
}

pub fn written(rival: Rival, lines: [Str]) -> SavedRace {
  SavedRace { rival, turns: lines.join("; ").split(';').list().map(words => read_turn(words)) }
}

fn read_turn(words: Str) -> SavedTurn {
  (name, some(order)) = words.cut(',').0.trim().cut(' ') else panic("a turn has an order")
  runner = Runner.from_name(name.lower_ascii()) else panic("a turn names a horse")
  if order == "vents" { return clean(Move { runner, order: :vent }) }
  pressure = Pressure.of(order.to_int() else 0) else panic("a stride has a pressure")
  move = Move { runner, order: :stride(pressure) }
  if words.ends_with("hiccup") { red(move) } else { clean(move) }
}

pub fn first_turns(race: SavedRace, count: Int) -> SavedRace {
  SavedRace { ..race, turns: race.turns[..count].map(turn => turn) }
}

// A tab with the sound off, which keeps a test out of Chromium.
pub fn quiet_tab() -> BrowserTab {
  tab = open_blank_tab()
  tab.store(:local, "sound", "false")
  tab.visit("/")
  tab.set_frame_rate(4)
  tab
}

// As a browser's Duplicate does, this opens the page with a copy of all that the tab has stored.
pub fn duplicate_of(original: BrowserTab) -> BrowserTab {
  tab = open_blank_tab()
  for key in original.stored_keys(:tab) { tab.store(:tab, key, original.stored(:tab, key)) }
  tab.visit("/")
  tab.set_frame_rate(4)
  tab
}

// One with no id is as the page before the form book saved it, and is entered if it's finished.
pub fn load(tab: BrowserTab, race: SavedRace) {
  without_id = `{"rival":` + json.encode(race.rival) + `,"turns":` + json.encode(race.turns) + "}"
  tab.store(
    :tab,
    "race",
    if race.id.is_empty() { without_id } else { json.encode(race) },
    is_heard: false,
  )
  tab.reload()
  wait(100ms)
}

// Takes the race's last turn on the page, which is still showing it afterward. Nothing can load
// the wheel, so after a hiccup this takes the race up again from just before.
pub fn run(tab: BrowserTab, race: SavedRace) {
  final = race.turns[race.turns.size - 1].move
  loop {
    load(tab, first_turns(race, race.turns.size - 1))
    if final.runner.side == :you and final.order is :stride(level) {
      tab.click(pressure(final.runner.name, level))
    }

    wait(500ms)
    expect saved_race(tab).turns.map(turn => turn.move) == race.turns.map(turn => turn.move)
    if saved_race(tab).replay().field.winner() is not none { return }
  }
}

pub fn start_another(tab: BrowserTab, rival: Rival = :jack) {
  tab.click("New race")
  tab.click("Race {rival.label}")
}

// Runs A, B and C without asking the stewards, and starts B while A is still being shown.
pub fn three_races() -> BrowserTab {
  tab = quiet_tab()
  run(tab, race_a())
  expect not tab.is_visible("Ask the stewards")
  start_another(tab, rival: :pym)
  run(tab, race_b())
  load(tab, race_c())
  start_another(tab, rival: :engine)
  tab
}

pub fn open_book(tab: BrowserTab) {
  tab.click("Form book")
  await_stewards(tab)
}

pub fn await_stewards(tab: BrowserTab) {
  wait(100ms)
  expect becomes_true(60s, () => not tab.has_text(css("main"), "conferring"))
}

pub fn rows(tab: BrowserTab) -> List<Text> { tab.texts(css(".book tbody tr")) }

// Races, judgment, luck, Unforeseen, margin, hiccups, and then what was given away.
pub fn totals(tab: BrowserTab) -> List<Text> { tab.texts(css(".totals dd")) }

pub const no_races = "No races here yet. Each one is entered when you finish it or give it up."
