import test_tabs { css, wait }
import ../testing/races { race_a, race_b, written }
import ../testing/readings { pressure_button, rows, saved_race }
import ../testing/steps {
  await_stewards, load, open_book, open_old, quiet_tab, start_another, three_races,
}

with test_tabs

test "old races open with their own rivals and results, and mine is left alone" {
  set_time_limit(120s)
  tab = three_races()
  tab.click(pressure_button("kettle", 4))
  wait(6s)
  mine = saved_race(tab)
  expect mine.rival == :engine and mine.turns.size == 2
  open_book(tab)
  tab.press("1")

  open_old(tab, 1)
  expect tab.texts(css(".review h2")) == ["More lucky than clever"]
  expect tab.texts(css(".summary"))[0].starts_with("You beat Mad Jack by 17 lengths.")
  expect tab.count(css(".chart .turn")) == 17 and not tab.screen().contains("The Engine’s")
  expect tab.texts(css(".account .total dd")) == ["+5.3", "+10.8", "+17.0"]
  tab.press("1")
  tab.click("Back to the book")

  open_old(tab, 3)
  expect tab.texts(css(".review h2")) == ["You gave up"]
  expect tab.texts(css(".summary"))
    == ["You lost 0.7 lengths through judgment, and gained 2.6 lengths through luck."]
  expect tab.texts(css(".account :is(.rest, .margin) dd")) == ["+3.1", "+5.0"]
  expect tab.has_text(css(".account"), "Miss Pym’s choices")
  expect tab.texts(css(".chart .count")) == ["Turn", "1", "2", "3", "4", "5", "6"]
  tab.press("1")

  tab.click("Form book")
  tab.click("Back to the race")
  wait(6s)
  expect saved_race(tab) == mine and tab.is_visible("Your turn")
}

test "a race that's given up level, after one turn, has a review" {
  set_time_limit(120s)
  tab = quiet_tab()
  load(tab, written(:jack, ["Piston 3, hiccup"]))
  start_another(tab)
  open_book(tab)
  open_old(tab, 1)
  expect tab.texts(css(".review h2")) == ["You gave up"] and tab.count(css(".chart .turn")) == 1
  expect tab.texts(css(".account .margin dd")) == ["0.0"]
}

test "a race with one faultless turn has no highlights, and its review opens on that turn" {
  set_time_limit(120s)
  tab = quiet_tab()
  load(tab, written(:jack, ["Kettle 4"]))
  start_another(tab)
  open_book(tab)
  expect rows(tab) == ["Race 1 Mad Jack Gave up 0.0 +1.4 0.00"]
  open_old(tab, 1)
  expect tab.count(css(".highlights button")) == 0
  expect tab.texts(css("#inspector h3")) == ["Turn 1: You chose Kettle, pressure 4"]
  expect tab.texts(css(".choice")) == ["Best The stewards found nothing better."]
}

test "an old review and this tab's own don't get mixed up" {
  set_time_limit(120s)
  tab = quiet_tab()
  load(tab, race_b())
  load(tab, race_a())
  tab.click("Ask the stewards")
  open_book(tab)
  open_old(tab, 1)
  expect tab.texts(css(".summary"))[0].starts_with("Miss Pym beat you by 18 lengths.")
  expect tab.texts(css(".account .total dd")) == ["−6.0", "−11.4", "−18.0"]
  tab.click("Back to the book")
  tab.click("Back to the review")
  expect tab.texts(css(".account .total dd")) == ["+5.3", "+10.8", "+17.0"]
}

test "any part of a row opens it, and the way back leads to that row" {
  set_time_limit(120s)
  tab = quiet_tab()
  load(tab, race_a())
  load(tab, race_b())
  open_book(tab)
  tab.click("Mad Jack")
  tab.point_at(css(".book tbody tr"), 600.0, 10.0)
  tab.pointer_down()
  tab.pointer_up()
  await_stewards(tab)
  expect tab.is_focused(css(".review h2"))
  tab.press("tab")
  tab.press("enter")
  expect rows(tab).size == 1 and tab.is_focused("Review race 1")
}
