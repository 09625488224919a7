import test_tabs { BrowserTab, css }
import ./review_screen { open_review, tenths }
import ../testing/races { short_race }

with test_tabs

fn number(text: Text?) -> F64 { (text else "").to_float() else panic("that isn't a number") }

// Reads a line off the chart in tenths, by the labels on its axis.
pub fn read_line(tab: BrowserTab, line: Str) -> List<Int> {
  top_label = tab.texts(css(".chart .amount")).last() else panic("the axis has labels")
  top = number(tab.attribute(css(".chart .amount", text: top_label), "y")) - 4.0
  zero = number(tab.attribute(css(".chart .zero"), "y1"))
  per_unit = 10.0 * F64(tenths(top_label)) / (zero - top)
  (tab.attribute(css(".chart polyline.{line}"), "points") else "").split(' ').list().map(point => {
    ((zero - number(point.cut(',').1.map(y => "{y}"))) * per_unit).round()
      .to_int_clamped(-9999, 9999)
  })
}

test "the lines step by each turn's cost and luck, and end at the account's totals" {
  set_time_limit(120s)
  tab = open_review(short_race())
  var judgment: List<Int> = [0], luck: List<Int> = [0]
  for i, turn in short_race().replay().turns {
    (note, sign) = (Note(turn), if i % 2 == 0 { 1 } else { -1 })
    judgment.push(judgment[i] - sign * note.cost())
    luck.push(luck[i] + sign * note.luck())
  }

  expect read_line(tab, "judgment") == judgment and read_line(tab, "luck") == luck
  expect tab.texts(css(".account .total dd")).map(text => tenths(text))
    == [judgment[17], luck[17], 180]
  expect tab.count(css(".chart .hiccup")) == 2
  expect tab.texts(css(".chart .count")) == ["Turn", "10"]
}

test "fewer than ten turns are each numbered, and more are numbered in tens" {
  (turns, numbers) = each((1, "1"), (9, "1 2 3 4 5 6 7 8 9"), (10, "10"), (29, "10 20"))
  expect ticks_for(turns).map(tick => "{tick.number}").join(" ") == numbers
  expect ticks_for(turns).all(tick => tick.step == tick.number)
}
