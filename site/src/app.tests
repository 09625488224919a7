import test_tabs { css, open_blank_tab, open_tab, role, wait }
import ./testing/fields { stride }
import ./testing/races { written }
import ./testing/readings { positions, pressure_button, rows, saved_race, totals, vent_button }
import ./testing/steps { ask_stewards, inspect, open_race, quiet_tab, ride_to_finish }

with test_tabs

test "the race starts with four horses in the gate, and the odds on the buttons" {
  tab = open_tab("/")
  expect positions(tab)
    == "Kettle is in the gate. Piston is in the gate. Cinder is in the gate. Rivet is in the gate."
  expect tab.texts(css(".kettle .order b")) == ["+3", "+4", "+5", "+6", "Vent"]
  expect tab.texts(css(".kettle .odds"))
    == ["0% hiccup", "5% hiccup", "15% hiccup", "25% hiccup", "no risk"]
  expect tab.texts(css(".kettle .warming"))
    == ["heat to 1", "heat to 2", "heat to 3", "heat to 4", "already cold"]
  expect tab.is_disabled(vent_button("kettle")) and tab.is_enabled(pressure_button("kettle", 4))
}

test "you move, the rival answers, and heat raises the odds" {
  tab = open_tab("/")
  tab.click(pressure_button("kettle", 1))
  expect tab.is_disabled(pressure_button("piston", 1))
  wait(5s)
  [yours, theirs] = tab.texts(css("[role=log] p")) else panic("there should be two lines")
  expect yours == "Kettle trots to 3."
  expect [
    ("Cinder thunders to 6.", "Left to run: you 37, Mad Jack 34"),
    ("Hic! Cinder misfires at 25%, and kicks thin air.", "Left to run: you 37, Mad Jack 40"),
  ].has((theirs, tab.texts(css(".to-run"))[0]))
  expect tab.texts(css(".kettle .odds"))
    == ["5% hiccup", "10% hiccup", "20% hiccup", "30% hiccup", "no risk"]
  cinder = if theirs == "Cinder thunders to 6." { "at 6" } else { "in the gate" }
  expect tab.texts(css(".rival-horse")) == ["Cinder {cinder} Heat 4", "Rivet in the gate Heat 0"]
  expect tab.is_visible("Your turn") and tab.is_enabled(vent_button("kettle"))
}

test "the wheel shows the odds of the button, and nothing is told until it stops" {
  tab = open_tab("/")
  tab.click(pressure_button("piston", 4))
  wait(500ms)
  expect tab.count(css(".slot")) == 20 and tab.count(css(".slot.red")) == 5
  expect tab.texts(css(".dial .percent")) == ["25%"]
  expect tab.count(css(".slot.landed")) == 0 and not tab.has_text(css("[role=log]"), "Piston")
  expect positions(tab).contains("Piston is in the gate.")
  wait(500ms)
  expect tab.count(css(".slot.landed")) == 1 and tab.has_text(css("[role=log]"), "Piston")
  expect tab.has_text(css("[role=log]"), "Hic!") == (tab.count(css(".slot.red.landed")) == 1)
}

test "a double click takes one turn" {
  tab = open_tab("/")
  tab.double_click(pressure_button("kettle", 1))
  wait(10s)
  expect tab.texts(css(".kettle .heat")).last() == some("Heat 1")
}

test "pointing at a button chalks its stride, and sets the wheel without a needle" {
  tab = open_tab("/")
  tab.hover(pressure_button("kettle", 3))
  expect tab.count(css(".slot.red")) == 3 and tab.count(css(".needle")) == 0
  expect tab.attribute(css(".mark.stride"), "cx") == tab.attribute(css(".number", text: "5"), "x")
  tab.hover(vent_button("kettle"))
  expect tab.count(css(".plan")) == 0 and tab.count(css(".slot.red")) == 0
  tab.focus(pressure_button("piston", 4))
  expect tab.count(css(".plan.piston")) == 1 and tab.count(css(".slot.red")) == 5
}

test "the buttons warn of kicks, and a vent blows a neighbor aside" {
  tab = open_race(written(:jack, ["Kettle 4; Cinder 3; Piston 1; Rivet 2, hiccup"]))
  expect positions(tab) == "Kettle is at 6. Piston is at 3. Cinder is at 5. Rivet is in the gate."
  expect tab.texts(css(".kettle .effect > span"))
    == List<Text>.filled(4, "may kick Cinder") + ["blows Cinder"]
  expect tab.texts(css(".piston .effect > span")) == ["jostles Kettle", "blows Cinder"]
  tab.hover(pressure_button("kettle", 2))
  expect tab.attribute(css(".mark.kick"), "cx") == tab.attribute(css(".number", text: "2"), "x")
  tab.click(vent_button("kettle"))
  wait(1s)
  expect positions(tab).contains("Cinder is on the verge at 5.")
  expect tab.texts(css(".horse-card .heat")) == ["Heat 0", "Heat 1"]
}

test "a reload in the middle of a spin keeps that spin, and the rival still answers" {
  tab = open_tab("/")
  tab.click(pressure_button("kettle", 4))
  spun = saved_race(tab).turns
  tab.reload()
  wait(5s)
  expect saved_race(tab).turns.size == 2 and saved_race(tab).turns[..1] == spun
  expect tab.is_visible("Your turn")
}

test "a second tab has a race of its own" {
  first = open_tab("/")
  second = open_tab("/")
  first.click(pressure_button("kettle", 1))
  wait(5s)
  expect saved_race(first).turns.size == 2
  expect positions(second).starts_with("Kettle is in the gate.")
}

test "a damaged save starts a new race, and a full browser doesn't stop one" {
  tab = open_blank_tab()
  tab.store(:tab, "race", `{"turns":[{"slot":99}]}`)
  tab.visit("/")
  tab.set_storage_full(true)
  tab.click(pressure_button("kettle", 1))
  wait(5s)
  expect positions(tab).starts_with("Kettle is at 3.") and tab.is_visible("Your turn")
}

test "turns that a full browser refuses outlast a look at another tab, and the player is told" {
  tab = open_race(written(:jack, ["Kettle 1; Cinder 1"]))
  tab.set_storage_full(true)
  tab.click(pressure_button("piston", 1))
  wait(5s)
  seen = positions(tab)
  expect not seen.contains("Piston is in the gate.") and saved_race(tab).turns.size == 2
  expect tab.screen().contains("couldn't be saved")
  tab.hide()
  tab.show()
  wait(5s)
  expect positions(tab) == seen
}

test "a new race starts clean, even while a turn is playing or the rival is thinking" {
  tab = open_tab("/")
  tab.click(pressure_button("kettle", 1))
  wait(each(300ms, 1s, 1800ms))
  tab.click("New race")
  expect tab.is_visible("This gives up the race that you’re in.")
  tab.click("Race The Engine")
  expect tab.is_visible("Your turn")
  wait(5s)
  expect saved_race(tab).turns.is_empty() and saved_race(tab).rival == :engine
  expect tab.texts(css(".to-run")) == ["Left to run: you 40, The Engine 40"]
  expect tab.is_visible("Your turn") and not tab.is_visible(role(:dialog))
}

test "the race goes on after a canceled dialog, or a look at the rules" {
  tab = open_race(written(:jack, ["Kettle 1; Cinder 4"]))
  tab.click("New race")
  tab.click("Cancel")
  tab.click("Rules")
  expect tab.is_visible(role(:dialog, "How to race"))
  tab.press("escape")
  expect not tab.is_visible(role(:dialog)) and positions(tab).starts_with("Kettle is at 3.")
}

test "the keys give orders, but not out of turn or under a dialog" {
  tab = open_tab("/")
  expect tab.texts(css(".order kbd")).join("") == "12345QWERT"
  tab.click("Rules")
  tab.press("1")
  tab.press("escape")
  tab.press("5")
  tab.press("e")
  tab.press("2")
  expect saved_race(tab).turns.map(turn => turn.move) == [stride(:piston, 3)]
}

test "the page remembers that the sound is off" {
  tab = open_tab("/")
  expect tab.attribute("Sound", "aria-pressed") == some("true")
  tab.click("Sound")
  tab.reload()
  expect tab.attribute("Sound", "aria-pressed") == some("false")
}

test "a key that's held down gives one order" {
  tab = open_tab("/")
  tab.key_down("1")
  wait(5s)
  tab.key_repeat("1")
  expect tab.is_visible("Your turn") and saved_race(tab).turns.size == 2
}

test "each horse stands on its number, with its heat on its gauges" {
  tab = open_race(written(:jack, ["Kettle 3; Rivet 4"]))
  for (horse, place, heat) in [("kettle", "5", 3), ("rivet", "6", 4)] {
    x = (tab.attribute(css(".number", text: place), "x") else "").to_float() else panic("no x")
    drawn = tab.attribute(css("[data-horse={horse}]"), "transform") else ""
    expect drawn.starts_with("translate({x.to_fixed(1)} ")
    expect tab.attribute(css(".name-tag.{horse} .heat"), "width") == some("{5 * heat}")
    expect tab.count(css(".{horse} .marks .lit")) == heat
  }
}

test "the needle rests in the middle of the slot that was drawn" {
  var race = written(:jack, ["Kettle 1; Rivet 4"])
  race.turns[1].slot = 4
  tab = open_race(race)
  expect tab.attribute(css(".needle"), "transform") == some("rotate({720 + 4 * 18 + 9}.0)")
  expect tab.count(css(".slot:nth-of-type(5).red.landed")) == 1
  expect tab.count(css(".slot:nth-of-type(6).red")) == 0
}

test "you can't move while the rival's wheel is still spinning" {
  tab = open_race(written(:jack, ["Kettle 1"]))
  wait(1s)
  expect tab.is_visible("Cinder, pressure 4") and saved_race(tab).turns.size == 2
  tab.press("1")
  expect saved_race(tab).turns.size == 2
}

test "the first race in README.md goes as it says" {
  set_time_limit(120s)
  tab = quiet_tab()
  tab.click(pressure_button("kettle", 1))
  wait(6s)
  expect tab.texts(css("[role=log] p"))[0] == "Kettle trots to 3."
  expect tab.texts(css(".kettle .odds"))[0] == "5% hiccup"
  ride_to_finish(tab)
  ask_stewards(tab)
  inspect(tab, 1)
  expect tab.texts(css(".findings p")) == [
    "Sound Kettle, pressure 4 was worth 0.4 lengths more.",
    "Kettle trots to 3. No luck came into it.",
  ]
}

// Each line is a key and its value, just as the page of that date stored them. Its book has A, B
// and C, all reviewed, and B's first six turns are waiting for a practice from turn 9 of A.
const stored_in_january_2027: Str = embed "testing/stored_in_january_2027.txt"

test "a race, a practice and a book that an earlier page stored all open as they were" {
  set_time_limit(120s)
  tab = quiet_tab()
  for line in stored_in_january_2027.lines() {
    (key, some(value)) = line.cut(' ') else panic("a line has a value")
    if key.starts_with("form-book/") {
      tab.store_file(key, value.bytes)
    } else {
      tab.store(:tab, key, value, is_heard: false)
    }
  }

  tab.reload()
  wait(100ms)
  expect tab.is_visible("Practice from turn 9")
  expect positions(tab) == "Kettle is at 16. Piston is at 6. Cinder is at 4. Rivet is at 11."
  tab.click("Resume your race")
  expect tab.texts(css(".stage h2")) == ["Your turn", "Miss Pym"]
  expect positions(tab)
    == "Kettle is at 6. Piston is in the gate. Cinder is at 11. Rivet is in the gate."

  // No time passes here, so the stewards can't have gone through them again.
  tab.click("Form book")
  expect rows(tab) == [
    "Race 3 Miss Pym Gave up −0.7 +2.6 0.80",
    "Race 2 Miss Pym Lost by 18 −6.0 −11.4 0.67",
    "Race 1 Mad Jack Won by 17 +5.3 +10.8 0.54",
  ]
  expect totals(tab)[..3] == ["1 won, 2 lost", "−1.4", "+2.0"]
}
