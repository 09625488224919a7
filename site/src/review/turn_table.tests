import test_tabs { css }
import ./figures { plain }
import ./review_screen { open_review, short_race, tenths }

with test_tabs

test "the table's columns add up to the account, and a row opens its turn" {
  tab = open_review(short_race())
  totals = tab.texts(css(".account .total dd")).map(text => tenths(text))
  expect tab.texts(css("tbody td:nth-child(7)")).sum(text => tenths(text)) == totals[0]
  expect tab.texts(css("tbody td:nth-child(8)")).sum(text => tenths(text)) == totals[1]
  expect tab.texts(css("tbody tr[aria-rowindex='8'] td"))[..6]
    == ["Turn 7", "You", "Kettle, pressure 4", "Mistake", "75%", "Hiccup"]
  tab.click("Inspect turn 14")
  expect tab.texts(css("#inspector h3")) == ["Turn 14: Mad Jack chose Rivet, pressure 1"]
}

test "the review opens at your costliest choice, which is first when sorted by judgment" {
  tab = open_review(short_race())
  tab.click(css("th button", text: "Judgment"))
  worst = tab.texts(css("tbody td:nth-child(1)"))[0]
  cost = plain(tenths(tab.texts(css("tbody td:nth-child(7)"))[0]))
  expect tab.texts(css("#inspector h3"))[0].starts_with("{worst}: You")
  expect tab.texts(css(".highlights span"))[0] == "{worst}: gave away {cost} lengths"
}
