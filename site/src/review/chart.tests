import test_tabs { css }
import ../testing/races { short_race }
import ../testing/readings { read_line, tenths }
import ../testing/steps { open_review }

with test_tabs

test "the lines step by each turn's cost and luck, and end at the account's totals" {
  set_time_limit(120s)
  tab = open_review(short_race())
  var judgment: List<Int> = [0], luck: List<Int> = [0]
  for i, turn in short_race().replay().turns {
    (note, sign) = (Note(turn), if i % 2 == 0 { 1 } else { -1 })
    judgment.push(judgment[i] - sign * note.cost())
    luck.push(luck[i] + sign * note.luck())
  }

  expect read_line(tab, "judgment") == judgment and read_line(tab, "luck") == luck
  expect tab.texts(css(".account .total dd")).map(text => tenths(text))
    == [judgment[17], luck[17], 180]
  expect tab.count(css(".chart .hiccup")) == 2
  expect tab.texts(css(".chart .count")) == ["Turn", "10"]
}

test "fewer than ten turns are each numbered, and more are numbered in tens" {
  (turns, numbers) = each((1, "1"), (9, "1 2 3 4 5 6 7 8 9"), (10, "10"), (29, "10 20"))
  expect ticks_for(turns).map(tick => "{tick.number}").join(" ") == numbers
  expect ticks_for(turns).all(tick => tick.step == tick.number)
}
