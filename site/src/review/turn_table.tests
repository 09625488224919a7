import test_tabs { css }
import ../report/figures { plain }
import ../testing/races { baffling_race, short_race }
import ../testing/readings { tenths }
import ../testing/steps { open_review }

with test_tabs

test "the table's columns add up to the account, and a row opens its turn" {
  set_time_limit(120s)
  tab = open_review(short_race())
  totals = tab.texts(css(".account .total dd")).map(text => tenths(text))
  expect tab.texts(css("tbody td:nth-child(7)")).sum(text => tenths(text)) == totals[0]
  expect tab.texts(css("tbody td:nth-child(8)")).sum(text => tenths(text)) == totals[1]
  expect tab.texts(css("tbody tr[aria-rowindex='8'] td"))[..6]
    == ["Turn 7", "You", "Kettle, pressure 4", "Mistake", "75%", "Hiccup"]
  tab.click("Inspect turn 14")
  expect tab.texts(css("#inspector h3")) == ["Turn 14: Mad Jack chose Rivet, pressure 1"]
}

test "the review opens at your costliest choice, which is first when sorted by judgment" {
  set_time_limit(120s)
  tab = open_review(short_race())
  tab.click(css("th button", text: "Judgment"))
  worst = tab.texts(css("tbody td:nth-child(1)"))[0]
  cost = plain(tenths(tab.texts(css("tbody td:nth-child(7)"))[0]))
  expect tab.texts(css("#inspector h3"))[0].starts_with("{worst}: You")
  expect tab.texts(css(".highlights span"))[0] == "{worst}: gave away {cost} lengths"
}

test "each rider's line of the account matches their own rows" {
  set_time_limit(120s)
  tab = open_review(short_race())
  column = List.filled_by(9, n => tab.texts(css("tbody td:nth-child({n})")))
  (yours, theirs) = (List.filled_by(9, i => 2 * i), List.filled_by(8, i => 2 * i + 1))
  expect tab.texts(css(".account .part dd")).map(text => tenths(text)) == [
    yours.sum(row => tenths(column[7][row])),
    theirs.sum(row => tenths(column[7][row])),
    yours.sum(row => tenths(column[8][row])),
    theirs.sum(row => tenths(column[8][row])),
  ]
  expect tab.texts(css(".account small"))[0]
    == "{yours.count(row => column[4][row] == "Best")} of 9 best"
  expect tab.count(css(".chart .mistake")) == yours.count(row => column[4][row] == "Mistake")
}

test "from a phone's width to a laptop's, all of a turn shows without scrolling sideways" {
  set_time_limit(120s)
  tab = open_review(short_race())
  for width in [390, 320, 480, 600, 768, 769, 800, 1001, 1200, 1240, 1280] {
    tab.resize(width, 800)
    panel = tab.bounding_box(css("section[aria-label='Every turn']"))
    for cell in tab.bounding_boxes(css("tbody td")) {
      expect panel.x <= cell.x and cell.x + cell.width <= panel.x + panel.width
    }

    expect not tab.overflows_horizontally(css("div:has(> table), tbody td"))
    expect tab.texts(css("tbody tr[aria-rowindex='2'] td"))
      == ["Turn 1", "You", "Kettle, pressure 4", "Best", "25%", "Clean", "0.0", "+1.4"]
  }
}

test "on a phone, scrolling down the cards passes every turn of a long race" {
  set_time_limit(120s)
  tab = open_review(baffling_race())
  tab.resize(390, 800)
  var seen = Set<Text>()
  for _ in 0..15 {
    for turn in tab.texts(css("tbody td:first-child")) { seen.add(turn) }
    tab.scroll_by(css("div:has(> table)"), 0.0, 300.0)
  }

  expect List.filled_by(29, i => "Turn {i + 1}").all(turn => seen.has(turn))
  tab.click("Inspect turn 29")
  expect tab.texts(css("#inspector h3")) == ["Turn 29: You chose Piston, pressure 4"]
}
