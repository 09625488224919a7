import test_tabs { css, role }
import ../report/figures { plain }
import ../testing/races { baffling_race, cursed_race, race_b, race_f, short_race }
import ../testing/readings { tenths, what_best_means }
import ../testing/steps {
  ask_stewards, inspect, load, open_book, open_old, open_race, open_review, quiet_tab,
  start_another,
}

with test_tabs

test "the account adds up to the real margin, and the summary repeats it" {
  set_time_limit(120s)
  tab = open_review(short_race())
  [judgment, your_choices, their_choices, luck, your_spins, their_spins, rest, margin] = tab.texts(
    css(".account dd")
  ).map(text => tenths(text)) else panic("the account has eight lines")
  expect margin == 180 and judgment + luck + rest == margin
  expect judgment == your_choices + their_choices and your_choices < 0 < their_choices
  expect luck == your_spins + their_spins
  expect tab.texts(css(".review h2")) == ["More lucky than clever"]
  expect tab.texts(css(".summary")) == [
    "You beat Mad Jack by 18 lengths. You gained {plain(judgment)} lengths through judgment, and gained {plain(luck)} lengths through luck.",
  ]
}

test "a race that's lost to the wheel is called that, and no hiccup is called a mistake" {
  set_time_limit(120s)
  race = cursed_race()
  left = race.replay().field.remaining(:you)
  tab = open_race(race)
  expect tab.texts(css(".commentary h2, .finish h2"))
    == ["Mad Jack wins", "Mad Jack beat you by {left} lengths."]
  ask_stewards(tab)
  expect tab.texts(css(".review h2")) == ["Robbed by the wheel"]
  [judgment, luck, margin] = tab.texts(css(".account .total dd")).map(text => tenths(text))
    else panic("the account has three totals")
  expect luck < 0 < judgment and margin == -10 * left
  expect tab.texts(css(".summary")) == [
    "Mad Jack beat you by {left} lengths. You gained {plain(judgment)} lengths through judgment, and lost {plain(luck)} lengths through luck.",
  ]
  expect tab.texts(css(".account .part dd"))[0] == "0.0"
  expect tab.count(css(".chart .hiccup")) > 0 and tab.count(css(".chart .mistake")) == 0
  expect tab.texts(css(".highlights b")) == ["Good call, bad spin"]
}

test "a race that's lost through both judgment and luck blames the greater" {
  set_time_limit(120s)
  tab = open_review(race_b())
  expect tab.texts(css(".review h2")) == ["Mostly bad luck"]
  expect tab.texts(css(".summary")) == [
    "Miss Pym beat you by 18 lengths. You lost 6.0 lengths through judgment, and lost 11.4 lengths through luck.",
  ]
}

test "a race that the stewards can't explain is called that, with the account's figures" {
  set_time_limit(120s)
  tab = open_review(baffling_race())
  expect tab.texts(css(".account :is(.total, .rest) dd")) == ["+1.8", "+0.1", "+4.1", "+6.0"]
  expect tab.texts(css(".review h2")) == ["The stewards are baffled"]
  expect tab.texts(css(".summary")) == [
    "You beat Mad Jack by 6 lengths. You gained 1.8 lengths through judgment, and gained 0.1 lengths through luck. You gained 4.1 lengths that they did not foresee.",
  ]
}

test "the account counts the hiccups, and those that the odds promised" {
  set_time_limit(120s)

  // Yours are 25 + 45 + 65 + 75 + 50 + 25 + 35 + 60 + 50 percent, and the rival's are
  // 0 + 5 + 10 + 15 + 0 + 10 + 15 + 20.
  details = open_review(short_race()).texts(css(".account small"))
  expect details[2..4] == ["1 hiccup, 4.3 expected", "1 hiccup, 0.8 expected"]
  expect details[0].ends_with("of 9 best") and details[1].ends_with("of 8 best")
}

test "the order that's likeliest to win can be a Mistake, and the review's foot says why" {
  set_time_limit(120s)
  tab = quiet_tab()
  load(tab, race_f())
  start_another(tab)
  open_book(tab)
  open_old(tab, 1)
  inspect(tab, 23)
  expect tab.texts(css(".choice")) == ["Mistake Piston, pressure 3 was worth 3.5 lengths more."]
  expect tab.has_text(css(".method"), what_best_means)
}

test "a new race leaves the review, even before the stewards have finished" {
  set_time_limit(120s)
  tab = open_race(short_race())
  tab.click("Ask the stewards")
  expect tab.is_visible("The stewards are conferring…")
  tab.click("New race")
  tab.click("Race Miss Pym")
  expect tab.is_visible("Your turn") and not tab.is_visible(role(:status))
}
