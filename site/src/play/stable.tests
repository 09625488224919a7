import test_tabs { css }
import ../helpers { clean, open_race, pressure }
import ../rules/field { stride, vent }
import ../rules/race { Race }
import ../rules/turn { Slot, Turn, decide }
import ../saved { SavedRace }

with test_tabs

data Step { pick: u8, slot: Slot }

// Plays whole rounds, so that it's your turn, and stops before one that would end the race.
fn race_after(rounds: [(Step, Step)]) -> Race {
  var race = Race()
  for (yours, theirs) in rounds {
    var next = race
    for step in [yours, theirs] {
      moves = next.field.moves()
      move = moves[Int(step.pick) % moves.size]
      _ = next.add(Turn { decision: decide(next.field, move), slot: step.slot })
      if next.field.winner() is not none { return race }
    }

    race = next
  }

  race
}

test "at any point in a race, each button and the wheel show the stated odds" (
  rounds: List<(Step, Step)>,
) {
  set_time_limit(120s)
  race = race_after(rounds)
  tab = open_race(SavedRace.of(:jack, race).turns)
  for runner in [Runner.kettle, Runner.piston] {
    horse = race.field.horse(runner)
    if horse.at == 20 {
      expect tab.count(css(".{runner.name} .order")) == 0
      continue
    }

    for i, cold_odds in [0, 5, 15, 25] {
      (button, odds) = (".{runner.name} .order:nth-child({i + 1})", cold_odds + 5 * horse.heat)
      lengths = i + (if horse.is_aside { 1 } else { 3 })
      expect tab.texts(css("{button} :is(b, .odds, .warming)")) == [
        if horse.at + lengths >= 20 { "Home" } else { "+{lengths}" },
        "{odds}% hiccup",
        "heat to {min(horse.heat + i + 1, 10)}",
      ]
      expect (tab.attribute(css("{button} .risk i"), "style") else "").contains(" {odds}%")
      tab.hover(css(button))
      expect tab.texts(css(".dial .percent")) == ["{odds}%"]
      expect 100 * tab.count(css(".slot.red")) == odds * tab.count(css(".slot"))
    }
  }
}

test "a horse on the verge is offered shorter strides, at the same odds" {
  tab = open_race([
    clean(stride(:piston, 3)),
    clean(stride(:cinder, 4)),
    clean(stride(:kettle, 1)),
    clean(vent(:cinder)),
  ])
  expect tab.texts(css(".horse-card .place")) == ["at 3", "on the verge at 5"]
  expect tab.texts(css(".piston .order b")) == ["+1", "+2", "+3", "+4", "Vent"]
  expect tab.texts(css(".piston .odds"))
    == ["15% hiccup", "20% hiccup", "30% hiccup", "40% hiccup", "no risk"]
  tab.hover(pressure("piston", 2))
  expect tab.attribute(css(".mark.stride"), "cx") == tab.attribute(css(".number", text: "7"), "x")
}
