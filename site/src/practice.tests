import json
import test_tabs { BrowserTab, becomes_true, css, role, wait }
import ./testing/races { first_turns, race_a, race_b, written }
import ./testing/readings {
  no_races, positions, pressure_button, rows, saved_practice, saved_race, totals, vent_button,
  what_best_means,
}
import ./testing/steps {
  ask_stewards, inspect, load, open_book, open_old, quiet_tab, ride_to_finish, run, start_another,
  tab_to, three_races,
}

const ride_again = "Ride again from here"
const row_of_a = "Race 1 Mad Jack Won by 17 +5.3 +10.8 0.54"

fn label(tab: BrowserTab) -> List<Text> { tab.texts(css("#practice")) }

// Kettle's and Piston's unless they're home, and then Cinder's and Rivet's.
fn heats(tab: BrowserTab) -> List<Text> {
  tab.texts(css(".horse-card:has(.order) .heat")) + tab.texts(css(".rival-horse .heat"))
}

fn ride_from(tab: BrowserTab, turn: Int) {
  inspect(tab, turn)
  tab.click(ride_again)
}

// Takes these turns on the page. Nothing can load the wheel, so each is taken up again from just
// before until it falls as written.
fn ride(tab: BrowserTab, turns: Str) {
  for wanted in written(:jack, [turns]).turns {
    (before, runner) = (saved_practice(tab), wanted.move.runner)
    loop {
      if runner.side == :you {
        expect becomes_true(10s, () => tab.is_visible("Your turn"))
        tab.click(match wanted.move.order {
          :stride(level) => pressure_button(runner.name, level)
          :vent => vent_button(runner.name)
        })
      }

      expect becomes_true(10s, () => saved_practice(tab) != before)
      taken = saved_practice(tab).race.replay().turns[before.race.turns.size]
      expect taken.decision.move == wanted.move
      if taken.hiccuped() == (wanted.slot == 0) { break }
      tab.store(:tab, "practice", json.encode(before), is_heard: false)
      tab.reload()
    }
  }
}

test "a practice keeps just the turns before its own, with their spins" {
  (race, at) = (each(race_a(), race_b()), each(0..17))
  made = Practice.of(race.rival, race.replay(), at)
  expect made == Practice { from_turn: at + 1, race: first_turns(race, at) }
  expect json.decode<Practice>(json.encode(made)) == made
}

test "only my own turns can be ridden again, from the field that they had" with test_tabs {
  set_time_limit(120s)
  tab = quiet_tab()
  run(tab, race_a())
  ask_stewards(tab)
  for turn in 1..=17 {
    inspect(tab, turn)
    expect tab.is_visible(ride_again) == (turn % 2 == 1)
  }

  inspect(tab, 9)
  reviewed = tab.name_of(css(".inspector > svg"))
  expect label(tab) == []
  tab.click(ride_again)
  expect label(tab) == ["Practice from turn 9"] and positions(tab) == reviewed
  expect tab.texts(css(".stage h2")) == ["Your turn", "Mad Jack"]
    and not tab.is_visible("Resume your race")
  expect reviewed == "Kettle is at 16. Piston is at 6. Cinder is at 4. Rivet is at 11."
  expect heats(tab) == ["Heat 10", "Heat 4", "Heat 8", "Heat 8"]
  expect tab.texts(css(".piston .odds"))[2] == "35% hiccup"
  ride(tab, "Piston 3")
  expect becomes_true(3s, () => {
    tab.is_visible("Piston gallops to 11, and jostles Rivet back 1.")
      and positions(tab) == "Kettle is at 16. Piston is at 11. Cinder is at 4. Rivet is at 10."
  })
}

test "the same order is spun afresh, and that spin outlasts a reload" with test_tabs {
  set_time_limit(120s)
  tab = quiet_tab()
  run(tab, race_a())
  ask_stewards(tab)
  ride_from(tab, 17)
  expect tab.texts(css(".piston .odds"))[2] == "65% hiccup"
  ride(tab, "Piston 3, hiccup")
  spun = saved_practice(tab)
  tab.reload()
  expect label(tab) == ["Practice from turn 17"] and saved_practice(tab) == spun
  expect tab.texts(css("[role=log] p"))[1]
    == "Hic! Piston misfires at 65%, and kicks Cinder back 4."
  expect positions(tab) == "Kettle is home. Piston is at 15. Cinder is at 9. Rivet is at 10."
}

fn grades(tab: BrowserTab, count: Int) -> List<Text> {
  List.filled_by(count, i => {
    inspect(tab, i + 1)
    tab.texts(css(".findings p")).join(" ")
  })
}

test "a practice is reviewed whole, isn't entered, and can be ridden again" with test_tabs {
  set_time_limit(240s)
  tab = quiet_tab()
  run(tab, race_a())
  ask_stewards(tab)
  first_grades = grades(tab, 16)
  ride_from(tab, 17)
  ride(tab, "Piston vents; Cinder 4; Piston 3")
  for _ in ["before a reload", "after it"] {
    ask_stewards(tab)
    expect label(tab) == ["Practice from turn 17"]
    expect tab.texts(css(".review h2")) == ["Won on merit"]
    expect tab.has_text(css(".method"), what_best_means)
    expect tab.texts(css(".summary"))[0].starts_with("You beat Mad Jack by 13 lengths.")
    expect tab.texts(css(".account :is(.total, .rest) dd")) == ["+6.6", "+5.0", "+1.4", "+13.0"]
    expect tab.count(css(".chart .turn")) == 19 and grades(tab, 16) == first_grades
    inspect(tab, 17)
    expect tab.texts(css(".choice .grade")) == ["Mistake"]
    tab.scroll_by(css("div:has(> table)"), 0.0, 1000.0)
    expect tab.texts(css("tbody tr[aria-rowindex='18'] :is(td:first-child, td:nth-child(7))"))
      == ["Turn 17", "−2.5"]

    open_book(tab)
    expect rows(tab) == [row_of_a] and label(tab) == []
    open_old(tab, 1)
    expect tab.count(css(".chart .turn")) == 17 and label(tab) == []
    tab.reload()
  }

  ask_stewards(tab)
  ride_from(tab, 19)
  expect label(tab) == ["Practice from turn 19"] and tab.is_visible("Your turn")
  expect positions(tab) == "Kettle is home. Piston is at 15. Cinder is at 17. Rivet is at 10."
  expect heats(tab)[0] == "Heat 0" and tab.texts(css(".piston .odds"))[2] == "15% hiccup"
}

test "a race from the book can be ridden again, and leaving that is no loss" with test_tabs {
  set_time_limit(240s)
  first = three_races()
  wait(100ms)
  tab = quiet_tab()
  open_book(tab)
  open_old(tab, 3)
  expect tab.texts(css(".chart .count")) == ["Turn", "1", "2", "3", "4", "5", "6"]
  ride_from(tab, 3)
  expect label(tab) == ["Practice from turn 3"] and label(first) == []
  expect tab.texts(css(".stage h2")) == ["Your turn", "Miss Pym"]
  expect positions(tab)
    == "Kettle is in the gate. Piston is at 4. Cinder is in the gate. Rivet is in the gate."
  expect heats(tab) == ["Heat 0", "Heat 2", "Heat 4", "Heat 0"]

  ride(tab, "Piston 1")
  tab.click("New race")
  expect not tab.has_text(role(:dialog), "gives up") and not tab.has_text(role(:dialog), "loss")
  tab.click("Race The Engine")
  expect label(tab) == [] and tab.texts(css(".to-run")) == ["Left to run: you 40, The Engine 40"]
  tab.reload()
  expect label(tab) == []
  open_book(tab)
  expect totals(tab)[..3] == ["1 won, 2 lost", "−1.4", "+2.0"]
  tab.click("Back to the race")
  ride_to_finish(tab)
  open_book(tab)
  expect rows(tab).size == 4 and rows(tab)[0].starts_with("Race 4 The Engine")
}

test "a practice from turn 1 is a whole race, and still isn't entered" with test_tabs {
  set_time_limit(240s)
  tab = quiet_tab()
  run(tab, race_b())
  ask_stewards(tab)
  ride_from(tab, 1)
  expect label(tab) == ["Practice from turn 1"] and heats(tab) == List<Text>.filled(4, "Heat 0")
  expect positions(tab)
    == "Kettle is in the gate. Piston is in the gate. Cinder is in the gate. Rivet is in the gate."
  ride_to_finish(tab)
  start_another(tab)
  open_book(tab)
  expect rows(tab) == ["Race 1 Miss Pym Lost by 18 −6.0 −11.4 0.67"]
}

// The book has A, and B is under way with this many turns when a practice of A begins.
fn practice_during_a_race(turns: Int) -> BrowserTab {
  tab = quiet_tab()
  load(tab, race_a())
  load(tab, first_turns(race_b(), turns))
  open_book(tab)
  open_old(tab, 1)
  ride_from(tab, 17)
  tab
}

test "a race that's under way waits through a whole practice, just as it was" with test_tabs {
  set_time_limit(240s)
  tab = practice_during_a_race(6)
  waiting = saved_race(tab)
  expect waiting.turns == first_turns(race_b(), 6).turns
  ride(tab, "Piston 3")
  tab.reload()
  ask_stewards(tab)
  tab.click("Resume your race")
  wait(5s)
  expect saved_race(tab) == waiting and label(tab) == []
  expect tab.texts(css(".stage h2")) == ["Your turn", "Miss Pym"]
  expect positions(tab)
    == "Kettle is at 6. Piston is in the gate. Cinder is at 11. Rivet is in the gate."
  open_book(tab)
  expect rows(tab) == [row_of_a]
}

test "a rival who's thinking in a practice takes no turn in the race that waited" with test_tabs {
  set_time_limit(240s)
  tab = practice_during_a_race(6)
  waiting = saved_race(tab)
  ride(tab, "Piston vents")
  wait(each(300ms, 1200ms))
  tab.click("Resume your race")
  wait(5s)
  expect saved_race(tab) == waiting and tab.is_visible("Your turn")
}

test "New race gives up the race that waited, as it warns, and not the practice" with test_tabs {
  set_time_limit(240s)
  tab = practice_during_a_race(6)
  ride(tab, "Piston vents")
  tab.click("New race")
  expect tab.is_visible("This gives up the race that you left for this practice.")
  tab.click("Race The Engine")
  open_book(tab)
  expect rows(tab).size == 2 and rows(tab)[0].starts_with("Race 2 Miss Pym Gave up")
  open_old(tab, 2)
  expect tab.count(css(".chart .turn")) == 6
}

test "a damaged practice is dropped, and the tab's own race is left" with test_tabs {
  tab = quiet_tab()
  load(tab, first_turns(race_b(), 6))
  (own, seen) = (saved_race(tab), positions(tab))
  damaged = each(`{"from_turn":0,"race":{}}`, `{"race":{}}`, `{`)
  tab.store(:tab, "practice", damaged, is_heard: false)
  tab.reload()
  expect label(tab) == [] and positions(tab) == seen and saved_race(tab) == own
}

test "a practice that a full browser refuses goes on, and isn't entered later" with test_tabs {
  set_time_limit(240s)
  tab = quiet_tab()
  run(tab, race_a())
  ask_stewards(tab)
  tab.set_storage_full(true)
  ride_from(tab, 17)
  expect tab.screen().contains("couldn't be saved")
  ride_to_finish(tab)
  expect label(tab) == ["Practice from turn 17"]
  tab.set_storage_full(false)
  start_another(tab)
  open_book(tab)
  expect rows(tab) == [row_of_a]
}

test "an old save that's under way isn't entered because a practice has ended" with test_tabs {
  tab = quiet_tab()
  tab.store(:tab, "practice", json.encode(Practice { from_turn: 17, race: race_a() }))
  load(tab, first_turns(race_b(), 6))
  expect tab.is_visible("You win!") and saved_race(tab).turns.size == 6
  open_book(tab)
  expect tab.is_visible(no_races)
}

test "a practice can be begun, ridden and left by keyboard" with test_tabs {
  set_time_limit(240s)
  tab = practice_during_a_race(6)
  open_book(tab)
  open_old(tab, 1)
  tab_to(tab, ride_again)
  tab.press("enter")
  expect label(tab) == ["Practice from turn 9"] and tab.is_focused(css("#practice"))
  tab.press("e")
  expect saved_practice(tab).race.turns.size == 9
  tab_to(tab, "Resume your race")
  tab.press("enter")
  tab.press("1")
  expect label(tab) == [] and saved_race(tab).turns.size == 7
}

test "a practice opens with its label in sight, and fits a phone and a laptop" with test_tabs {
  set_time_limit(240s)
  tab = practice_during_a_race(6)
  for (width, height) in [(390, 600), (320, 600), (1280, 720)] {
    tab.resize(width, height)
    open_book(tab)
    open_old(tab, 1)
    expect not tab.overflows_horizontally(css("html, .findings"))
    tab.click(ride_again)
    expect not tab.overflows_horizontally(css("html, .practice"))
    shown = tab.bounding_box(css("#practice"))
    expect 0.0 <= shown.y < 100.0 and shown.y + shown.height <= tab.bounding_box(css(".stage")).y
  }

  // On a laptop, the track makes room for the label.
  controls = tab.bounding_box(css(".stable"))
  expect controls.y + controls.height <= 700.0
}

test "random steps from a practice break nothing" with test_tabs {
  set_time_limit(240s)
  tab = practice_during_a_race(6)
  tab.run_random_steps(40)
  expect tab.is_visible("Form book")
}
