import json
import test_tabs { BrowserTab, css, open_blank_tab }
import ./rules/move { Move }
import ./rules/rival { Rival }
import ./saved { SavedRace, SavedTurn }

// A turn that didn't hiccup, and one that did if it could.
pub fn clean(move: Move) -> SavedTurn { SavedTurn { move, slot: 19 } }

pub fn red(move: Move) -> SavedTurn { SavedTurn { move, slot: 0 } }

// Opens the page in the middle of a race.
pub fn open_race(turns: List<SavedTurn>, rival: Rival = :jack) -> BrowserTab {
  tab = open_blank_tab()
  tab.store(:tab, "race", json.encode(SavedRace { rival, turns }))
  tab.visit("/")
  tab
}

pub fn saved_race(tab: BrowserTab) -> SavedRace {
  json.try_decode<SavedRace>(tab.stored(:tab, "race") else "") else panic("no race is saved")
}

// Where the picture says that the horses are.
pub fn positions(tab: BrowserTab) -> Text { tab.name_of(css(".stage > svg")) }

pub fn pressure(horse: Str, level: Int) -> Text { css(".{horse} .order:nth-child({level})") }

pub fn vent(horse: Str) -> Text { css(".{horse} .order:last-child") }
