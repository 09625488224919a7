import test_tabs { css }
import ../rules/highlight { Highlight }
import ../saved { SavedRace }
import ../testing/races { first_turns, followed_by, notes_on, short_race, written }
import ../testing/readings { tenths }
import ../testing/steps { inspect, open_review }

with test_tabs

test "a turn is chosen by the chart, the slider or the arrows, which stop at the ends" {
  set_time_limit(120s)
  tab = open_review(short_race())
  tab.click(css(".chart .turn:nth-of-type(7)"))
  expect tab.texts(css("#inspector h3")) == ["Turn 7: You chose Kettle, pressure 4"]
  expect tab.name_of(css(".inspector > svg"))
    == "Kettle is at 18. Piston is in the gate. Cinder is at 9. Rivet is in the gate."
  expect tab.count(css(".slot.red")) == 15 and tab.count(css(".slot.red.landed")) == 1
  tab.click("Next turn")
  expect tab.texts(css("#inspector h3")) == ["Turn 8: Mad Jack chose Cinder, pressure 1"]
  expect tab.name_of(css(".inspector > svg")).contains("Cinder is at 9.")
  inspect(tab, 17)
  expect tab.is_disabled("Next turn") and tab.is_enabled("Previous turn")
  inspect(tab, 1)
  expect tab.is_disabled("Previous turn")
}

test "the choices are listed best first, and the cost is the gap to the one chosen" {
  set_time_limit(120s)
  tab = open_review(short_race())
  inspect(tab, 7)
  margins = tab.texts(css(".options b")).map(text => tenths(text))
  expect margins.size == 9 and margins == margins.sorted().reversed()
  expect tab.texts(css(".options .chosen > span")).join(" ").trim() == "Kettle, pressure 4 75%"
  cost = margins[0] - tenths(tab.texts(css(".options .chosen b"))[0])
  best = tab.texts(css(".options .name"))[0]
  expect tab.texts(css(".choice")) == ["Mistake {best} was worth {plain(cost)} lengths more."]
}

test "the same choice gets the same grade and the same figures, whether or not it hiccups" {
  set_time_limit(120s)

  // In the second race, Kettle's last gamble comes off, and the rest of the race is different.
  var luckier = short_race()
  luckier.turns[6].slot = 19
  luckier.turns.remove_range(8, 10)
  expect short_race().turns[..7] == followed_by(first_turns(luckier, 6), "Kettle 4, hiccup").turns
  (unlucky, lucky) = (open_review(short_race()), open_review(luckier))
  inspect(unlucky, 7)
  inspect(lucky, 7)
  expect unlucky.texts(css(".choice, .options li")) == lucky.texts(css(".choice, .options li"))
  expect unlucky.has_text(css(".spin"), "That was −") and lucky.has_text(css(".spin"), "That was +")
}

test "a 25% gamble's expected mark is three quarters of the way from its hiccup to its clean stride" {
  set_time_limit(120s)
  tab = open_review(short_race())
  inspect(tab, 1)
  x = ["hiccup", "expected", "clean"].map(mark => {
    box = tab.bounding_box(css(".chosen .{mark}"))
    box.x + box.width / 2.0
  })

  expect x[0] < x[2] and 0.72 < (x[1] - x[0]) / (x[2] - x[0]) < 0.78
}

test "every turn is shown with its own options, figures, spin and luck" {
  set_time_limit(120s)
  tab = open_review(short_race())
  rows = List.filled_by(9, n => tab.texts(css("tbody td:nth-child({n})")))
  for i, turn in short_race().replay().turns {
    (note, odds) = (Note(turn), 5 * turn.decision.risk())
    options = note.assessment.options
    inspect(tab, i + 1)
    expect tab.texts(css(".options .name")) == options.map(option => words.move_name(option.move))
    expect tab.texts(css(".options .odds")) == options.map(option => "{5 * option.risk}%")
    expect tab.texts(css(".options b")).map(text => tenths(text))
      == options.map(option => option.expected())
    expect tab.count(css(".sure-win")) == options.count(option => option.is_sure_win)
    expect tab.texts(css(".choice .grade")) == [note.grade().label]
    expect tab.texts(css(".dial .percent")) == ["{odds}%"] and rows[5][i] == "{odds}%"
    if odds == 0 {
      expect tab.has_text(css(".spin"), "No luck came into it.") and rows[6][i] == "No risk"
      continue
    }

    rider = if i % 2 == 0 { "you" } else { "Mad Jack" }
    expect tab.has_text(css(".spin"), "That was {signed(note.luck())} lengths of luck for {rider}.")
    expect tab.count(css(".slot:nth-of-type({turn.slot + 1}).landed")) == 1
    expect rows[6][i] == if 5 * turn.slot < odds { "Hiccup" } else { "Clean" }
  }
}

test "each highlight opens the turn that it names, and gives that turn's figures" {
  set_time_limit(120s)
  tab = open_review(short_race())
  expect tab.texts(css(".highlights b")) == ["Your costliest choice", "Got away with it"]
  notes = notes_on(short_race())
  at = Highlight.poor_but_lucky.find(notes) else panic("a gamble came off")
  expect tab.texts(css(".highlights span"))[1]
    == "Turn {at + 1}: gave away {plain(notes[at].cost())}, and the wheel paid {plain(notes[at].luck())}"
  tab.click(css(".highlights button:last-child"))
  expect tab.texts(css("#inspector h3"))[0].starts_with("Turn {at + 1}: You")
}

// After these 20 turns, Piston has a sure win by venting.
fn race_to_a_sure_win() -> SavedRace {
  written(:jack, [
    "Kettle 4; Rivet 3; Kettle 4; Rivet 2; Kettle 4; Rivet 2; Kettle 1; Rivet vents; Piston 3",
    "Cinder 1; Piston 3; Cinder 1; Piston 3; Cinder 1; Piston vents; Cinder 1; Piston 2, hiccup",
    "Cinder 2; Piston 1; Cinder 4",
  ])
}

test "a sure win is marked and listed first, and is named if it was passed up, hiccup or not" {
  set_time_limit(120s)
  (ending, finding, judgment) = each(
    ("Piston vents; Rivet 1; Piston 1", "Best The stewards found nothing better.", "0.0"),
    ("Piston 1", "Sound Piston, vent was a sure win.", "−0.1"),
    ("Piston 1, hiccup; Rivet 1; Piston 1", "Sound Piston, vent was a sure win.", "−0.1"),
  )
  tab = open_review(followed_by(race_to_a_sure_win(), ending))
  inspect(tab, 21)
  expect tab.name_of(css(".inspector > svg"))
    == "Kettle is home. Piston is at 18. Cinder is home. Rivet is on the verge at 13."
  expect tab.texts(css(".options li"))[..2]
    == ["Piston, vent 0% sure win +4.0", "Piston, pressure 1 15% +6.4"]
  expect tab.count(css(".sure-win")) == 1 and tab.texts(css(".choice")) == [finding]
  expect tab.screen().contains("A certain win that’s further off isn’t recognized.")
  tab.scroll_by(css("table"), 0.0, 2000.0)
  expect tab.texts(css("tr[aria-rowindex='22'] td:nth-child(7)")) == [judgment]
}
