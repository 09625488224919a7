// How the page's tests find its buttons, and read back what it shows and stores.
import json
import test_tabs { BrowserTab, css }
import ../book/entry { Entry }
import ../practice { Practice }
import ../saved { SavedRace }

pub const no_races = "No races here yet. Each one is entered when you finish it or give it up."
pub const what_best_means = "Sure wins aside, the best choice is the one with the best expected margin, which isn't always the one that's likeliest to win."

pub fn pressure_button(horse: Str, level: Int) -> Text { css(".{horse} .order:nth-child({level})") }

pub fn vent_button(horse: Str) -> Text { css(".{horse} .order:last-child") }

// Where the picture says that the horses are.
pub fn positions(tab: BrowserTab) -> Text { tab.name_of(css(".stage > svg")) }

pub fn rows(tab: BrowserTab) -> List<Text> { tab.texts(css(".book tbody tr")) }

// Races, judgment, luck, Unforeseen, margin, hiccups, and then what was given away.
pub fn totals(tab: BrowserTab) -> List<Text> { tab.texts(css(".totals dd")) }

// Reads a figure such as "−1.5" as tenths.
pub fn tenths(text: Str) -> Int {
  text.replace("−", "-").replace(".", "").to_int() else panic("that isn't a figure")
}

// Reads a line off the chart in tenths, by the labels on its axis.
pub fn read_line(tab: BrowserTab, line: Str) -> List<Int> {
  top_label = tab.texts(css(".chart .amount")).last() else panic("the axis has labels")
  top = number(tab.attribute(css(".chart .amount", text: top_label), "y")) - 4.0
  zero = number(tab.attribute(css(".chart .zero"), "y1"))
  per_unit = 10.0 * F64(tenths(top_label)) / (zero - top)
  (tab.attribute(css(".chart polyline.{line}"), "points") else "").split(' ').list().map(point => {
    ((zero - number(point.cut(',').1.map(y => "{y}"))) * per_unit).round()
      .to_int_clamped(-9999, 9999)
  })
}

fn number(text: Text?) -> F64 { (text else "").to_float() else panic("that isn't a number") }

pub fn saved_race(tab: BrowserTab) -> SavedRace {
  json.try_decode<SavedRace>(tab.stored(:tab, "race") else "") else panic("no race is saved")
}

pub fn saved_practice(tab: BrowserTab) -> Practice {
  json.try_decode<Practice>(tab.stored(:tab, "practice") else "") else panic("no practice is saved")
}

// Where the race's entry is stored, in a book that has never been cleared.
pub fn entry_path(race: SavedRace) -> Text { "form-book/{Entry.of(race, Clock.now(), 0).key()}" }
