import test_tabs { BrowserTab, becomes_true, css, role }
import ../helpers { clean, open_race, red }
import ../rules/field { stride }
import ../saved { SavedTurn }

with test_tabs

// You take both horses home at full pressure, with one hiccup. The rival ambles, and stops at 12
// and
// 10.
pub fn short_race() -> List<SavedTurn> {
  [
    clean(stride(:kettle, 4)),
    clean(stride(:cinder, 1)),
    clean(stride(:kettle, 4)),
    clean(stride(:cinder, 1)),
    clean(stride(:kettle, 4)),
    clean(stride(:cinder, 1)),
    red(stride(:kettle, 4)),
    clean(stride(:cinder, 1)),
    clean(stride(:kettle, 1)),
    clean(stride(:rivet, 1)),
    clean(stride(:piston, 4)),
    clean(stride(:rivet, 2)),
    clean(stride(:piston, 3)),
    red(stride(:rivet, 1)),
    clean(stride(:piston, 4)),
    clean(stride(:rivet, 1)),
    clean(stride(:piston, 1)),
  ]
}

pub fn open_review(turns: List<SavedTurn>) -> BrowserTab {
  tab = open_race(turns)
  tab.click("Ask the stewards")
  expect becomes_true(10s, () => tab.is_visible(css(".account")))
  tab
}

// Reads a figure such as "−1.5" as tenths.
pub fn tenths(text: Str) -> Int {
  text.replace("−", "-").replace(".", "").to_int() else panic("that isn't a figure")
}

test "the account adds up to the real margin, and the summary repeats it" {
  set_time_limit(120s)
  tab = open_review(short_race())
  [judgment, your_choices, their_choices, luck, your_spins, their_spins, rest, margin] = tab.texts(
    css(".account dd")
  ).map(text => tenths(text)) else panic("the account has eight lines")
  expect margin == 180 and judgment + luck + rest == margin
  expect judgment == your_choices + their_choices and your_choices < 0 < their_choices
  expect luck == your_spins + their_spins
  expect tab.texts(css(".review h2")) == ["More lucky than clever"]
  expect tab.texts(css(".summary")) == [
    "You beat Mad Jack by 18 lengths. You gained {plain(judgment)} lengths through judgment, and gained {plain(luck)} lengths through luck.",
  ]
}

test "the account counts the hiccups, and those that the odds promised" {
  set_time_limit(120s)

  // Yours are 25 + 45 + 65 + 75 + 50 + 25 + 35 + 60 + 50 percent, and the rival's are
  // 0 + 5 + 10 + 15 + 0 + 10 + 15 + 20.
  details = open_review(short_race()).texts(css(".account small"))
  expect details[2..4] == ["1 hiccup, 4.3 expected", "1 hiccup, 0.8 expected"]
  expect details[0].ends_with("of 9 best") and details[1].ends_with("of 8 best")
}

test "a new race leaves the review, even before the stewards have finished" {
  set_time_limit(120s)
  tab = open_race(short_race())
  tab.click("Ask the stewards")
  expect tab.is_visible("The stewards are conferring…")
  tab.click("New race")
  tab.click("Race Miss Pym")
  expect tab.is_visible("Your turn") and not tab.is_visible(role(:status))
}
