import test_tabs { BrowserTab, css }
import ../rules/race { Race }
import ../rules/turn { Slot, Turn }
import ../saved { SavedRace }
import ../testing/fields { decide }
import ../testing/races { first_turns, race_a, short_race, written }
import ../testing/readings { pressure_button, vent_button }
import ../testing/steps { open_race }

with test_tabs

data Step { pick: u8, slot: Slot }

// Plays whole rounds, so that it's your turn, and stops before one that would end the race.
fn race_after(rounds: [(Step, Step)]) -> Race {
  var race = Race()
  for (yours, theirs) in rounds {
    var next = race
    for step in [yours, theirs] {
      moves = next.field.moves()
      move = moves[Int(step.pick) % moves.size]
      _ = next.add(Turn { decision: decide(next.field, move), slot: step.slot })
      if next.field.winner() is not none { return race }
    }

    race = next
  }

  race
}

test "at any point in a race, each button shows its jostle and its odds, as the wheel does" (
  rounds: List<(Step, Step)>,
) {
  set_time_limit(120s)
  race = race_after(rounds)
  tab = open_race(SavedRace.of(:jack, race))
  for runner in [Runner.kettle, Runner.piston] {
    horse = race.field.horse(runner)
    if horse.at == 20 {
      expect tab.count(css(".{runner.name} .order")) == 0
      continue
    }

    for i, cold_odds in [0, 5, 15, 25] {
      (button, odds) = (".{runner.name} .order:nth-child({i + 1})", cold_odds + 5 * horse.heat)
      lengths = i + (if horse.is_aside { 1 } else { 3 })
      expect tab.texts(css("{button} :is(b, .odds, .warming)")) == [
        if horse.at + lengths >= 20 { "Home" } else { "+{lengths}" },
        "{odds}% hiccup",
        "heat to {min(horse.heat + i + 1, 10)}",
      ]
      expect (tab.attribute(css("{button} .risk i"), "style") else "").contains(" {odds}%")
      in_the_way = Runner.all.filter(other => {
        there = race.field.horse(other)
        there.at == horse.at + lengths and there.at < 20 and not there.is_aside
      })

      expect tab.texts(css("{button} .effect > span", showing: "jostles"))
        == in_the_way.map(other => "jostles {other.label}")
      tab.hover(css(button))
      expect tab.texts(css(".dial .percent")) == ["{odds}%"]
      expect 100 * tab.count(css(".slot.red")) == odds * tab.count(css(".slot"))
    }
  }
}

test "a horse on the verge is offered shorter strides, at the same odds" {
  tab = open_race(written(:jack, ["Piston 3; Cinder 4; Kettle 1; Cinder vents"]))
  expect tab.texts(css(".horse-card .place")) == ["at 3", "on the verge at 5"]
  expect tab.texts(css(".piston .order b")) == ["+1", "+2", "+3", "+4", "Vent"]
  expect tab.texts(css(".piston .odds"))
    == ["15% hiccup", "20% hiccup", "30% hiccup", "40% hiccup", "no risk"]
  tab.hover(pressure_button("piston", 2))
  expect tab.attribute(css(".mark.stride"), "cx") == tab.attribute(css(".number", text: "7"), "x")
}

test "a vent between both of the rival's horses says that it blows both, and does" {
  tab = open_race(written(:jack, ["Kettle 3, hiccup; Cinder 4; Piston 4; Rivet 4"]))
  expect tab.texts(css(".piston .order:last-child .effect > span")) == ["blows both"]
  tab.click(vent_button("piston"))
  expect tab.texts(css("[role=log] p"))[1] == "Piston vents, and blows Cinder and Rivet aside."
}

test "a horse that's home has no orders" {
  tab = open_race(first_turns(race_a(), 10))
  expect tab.count(css(".kettle .order")) == 0 and tab.count(css(".piston .order")) == 5
  expect tab.texts(css(".kettle .resting")) == ["Safely home, and having a rub down."]
}

// Kettle ends up cold at 4, with Piston at 8, Cinder at 3 and Rivet at 7.
fn crowded_race(rivals_third_turn: Str) -> SavedRace {
  written(:jack, [
    "Piston 2; Rivet 1; Piston 2; Rivet 2; Kettle 2",
    rivals_third_turn,
    "Kettle vents; Cinder 1",
  ])
}

fn warnings(tab: BrowserTab, level: Int, kind: Str = "span") -> List<Text> {
  tab.texts(css(".kettle .order:nth-child({level}) .effect > {kind}"))
}

test "a button warns of a jostle as well as a kick, and marks your own horse" {
  tab = open_race(crowded_race("Cinder 2, hiccup"))
  expect warnings(tab, 1) == ["jostles Rivet"] and warnings(tab, 1, kind: ".own").is_empty()
  expect warnings(tab, 2) == ["jostles Piston", "may kick Cinder"]
  expect warnings(tab, 2, kind: ".own") == ["jostles Piston"]
  expect warnings(tab, 3) == ["may kick Cinder"]
}

test "a horse on the verge isn't jostled" {
  tab = open_race(crowded_race("Rivet vents"))
  expect tab.texts(css(".horse-card .place")) == ["at 4", "on the verge at 8"]
  expect warnings(tab, 2) == ["may kick Cinder"]
}

test "both warnings fit on their button, one above the other" {
  tab = open_race(crowded_race("Cinder 2, hiccup"))
  tab.resize(each(390, 1280), 800)
  button = tab.bounding_box(pressure_button("kettle", 2))
  [jostle, kick] = tab.bounding_boxes(css(".kettle .order:nth-child(2) .effect > span"))
    else panic("there are two warnings")
  expect jostle.y + jostle.height <= kick.y + 0.1
    and kick.y + kick.height <= button.y + button.height
  expect not tab.overflows_horizontally(css(".order"))
}

test "no order's words run into its key, even when they're Home" {
  tab = open_race(first_turns(short_race(), each(6, 16)))
  expect tab.count(css(".order b", text: "Home")) > 0
  for width in [1280, 761, 800, 1000, 1001, 1100, 1920] {
    tab.resize(width, 800)
    for key in tab.bounding_boxes(css(".order kbd")) {
      words = tab.bounding_boxes(css(".order :is(b, .kind, .odds, .warming, .effect > span)"))
      expect not words.any(box => box.overlaps(key))
    }
  }
}
