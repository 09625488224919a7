import test_tabs { BrowserTab, becomes_true, css, open_tab, wait }
import ../rules/rival { Rival }
import ../saved { SavedRace }
import ../testing/races { baffling_race, first_turns, short_race, three_on_the_verge }
import ../testing/readings { positions, pressure_button, saved_race, tenths, vent_button }
import ../testing/steps { ask_stewards, open_race, open_review }

with test_tabs

// Takes the horses in turn, and vents one whose odds have reached a half.
fn next_order(tab: BrowserTab, round: Int) -> Text {
  running = ["kettle", "piston"].filter(horse => tab.count(css(".{horse} .order")) > 0)
  horse = running[round % running.size]
  order = pressure_button(horse, 1 + round % 4)
  if shown_odds(tab, order) >= 50 { vent_button(horse) } else { order }
}

fn shown_odds(tab: BrowserTab, button: Str) -> Int {
  label = tab.name_of(button)
  if label.contains("no risk") { return 0 }
  percent = label.cut('%').0.words().list().last() else panic("the button has a label")
  percent.to_int() else panic("the button shows its odds")
}

test "in a whole race, you hiccup just when the spin is within the odds on the button" {
  set_time_limit(480s)
  tab = open_race(SavedRace { rival: each(Rival.jack, Rival.engine) })
  tab.set_frame_rate(4)
  var round = 0
  while tab.count(css(".finish")) == 0 {
    order = next_order(tab, round)
    odds = shown_odds(tab, order)
    tab.click(order)
    wait(1400ms)
    slot = saved_race(tab).turns[2 * round].slot
    told = tab.texts(css("[role=log] p"))
      .first_where(line => line.contains("Kettle misfires") or line.contains("Piston misfires"))
    expect (told is not none) == (slot * 5 < odds)
    wait(4s)
    round += 1
  }

  lead = saved_race(tab).replay().field.lead(:you)
  expect tab.has_text(css(".finish h2"), "by {lead.abs()} length")
  ask_stewards(tab)
  expect tenths(tab.texts(css(".account .margin dd"))[0]) == 10 * lead
}

test "the second race gets a review of its own" {
  set_time_limit(480s)
  tab = open_review(short_race())
  tab.click("Race again")
  tab.click("Race Mad Jack")
  tab.set_frame_rate(4)
  var round = 0
  while tab.count(css(".finish")) == 0 {
    tab.click(next_order(tab, round))
    wait(6s)
    round += 1
  }

  tab.click("Ask the stewards")
  expect becomes_true(10s, () => tab.count(css(".chart .turn")) == saved_race(tab).turns.size)
}

test "with reduced motion, a move shows at once" {
  tab = open_tab("/")
  tab.set_reduced_motion(true)
  tab.click(pressure_button("kettle", 1))
  expect positions(tab).starts_with("Kettle is at 3.")
  wait(1s)
  expect tab.is_visible("Your turn")
}

test "the race and the review fit a phone, a tablet and a laptop" {
  set_time_limit(120s)
  (width, height) = each((360, 740), (800, 1000), (1366, 700))
  racing = open_race(first_turns(short_race(), 12))
  racing.resize(width, height)
  expect not racing.overflows_horizontally(css("html, .order"))
  reviewing = open_review(short_race())
  reviewing.resize(width, height)
  expect not reviewing.overflows_horizontally(css("html, .account, .options"))
}

test "random steps break nothing" {
  set_time_limit(120s)
  tab = open_race(first_turns(short_race(), each(0, 16, 17)))
  tab.run_random_steps(40)
  expect tab.is_visible("New race")
}

test "the rival's panel gives each horse's place, and its heat until it's home" {
  expect open_race(three_on_the_verge()).texts(css(".rival-horse"))
    == ["Cinder at 6 Heat 8", "Rivet on the verge at 2 Heat 0"]
  expect open_race(baffling_race()).texts(css(".rival-horse"))
    == ["Cinder home", "Rivet at 14 Heat 4"]
}
