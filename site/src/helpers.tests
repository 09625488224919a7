import json
import test_tabs { BrowserTab, css, open_blank_tab }
import ./saved { SavedRace }

// Opens the page in the middle of a race.
pub fn open_race(race: SavedRace) -> BrowserTab {
  tab = open_blank_tab()
  tab.store(:tab, "race", json.encode(race))
  tab.visit("/")
  tab
}

pub fn saved_race(tab: BrowserTab) -> SavedRace {
  json.try_decode<SavedRace>(tab.stored(:tab, "race") else "") else panic("no race is saved")
}

// Where the picture says that the horses are.
pub fn positions(tab: BrowserTab) -> Text { tab.name_of(css(".stage > svg")) }

pub fn pressure(horse: Str, level: Int) -> Text { css(".{horse} .order:nth-child({level})") }

pub fn vent(horse: Str) -> Text { css(".{horse} .order:last-child") }
