import test_tabs { BrowserTab, css }
import ../testing/races { race_d, race_e }
import ../testing/steps { inspect, open_book, open_old, open_review }

with test_tabs

fn highlights(tab: BrowserTab) -> List<Text> { tab.texts(css(".highlights button")) }

test "gambling a sure win away isn't a good call, though its grade and its luck stand" {
  set_time_limit(120s)
  tab = open_review(race_d())
  inspect(tab, 15)
  expect tab.texts(css(".choice")) == ["Sound Piston, vent was a sure win."]
  expect tab.has_text(css(".spin"), "That was −2.2 lengths of luck for you.")
  expect tab.texts(css(".account .total dd")) == ["+9.7", "−4.8", "+9.0"]
  expect highlights(tab) == ["Your costliest choice Turn 3: gave away 0.4 lengths"]
}

test "the good call is then the strongest of the other turns, in the book's review too" {
  set_time_limit(240s)
  tab = open_review(race_e())
  shown = highlights(tab)
  expect shown.size == 3 and shown[0].starts_with("Your costliest choice Turn 11:")
  expect shown[1] == "Good call, bad spin Turn 1: the wheel took 3.7 lengths"
  expect shown[2].starts_with("Got away with it Turn 3:")
  tab.click(css(".highlights button:nth-child(2)"))
  expect tab.texts(css(".choice .grade")) == ["Sound"] and tab.count(css(".sure-win")) == 0
  open_book(tab)
  open_old(tab, 1)
  expect highlights(tab) == shown
}
