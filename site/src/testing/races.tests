// The races that the tests share, and the one way to spell a race.
import ../rules/move { Move, Pressure, Runner }
import ../rules/review { Note }
import ../rules/rival { Rival }
import ../saved { SavedRace, SavedTurn }

// Turns are written as in "Kettle 3; Cinder 4, hiccup; Kettle vents", where a number is a pressure.
pub fn written(rival: Rival, lines: [Str]) -> SavedRace {
  SavedRace { rival, turns: lines.join("; ").split(';').list().map(words => read_turn(words)) }
}

pub fn followed_by(race: SavedRace, turns: Str) -> SavedRace {
  SavedRace { ..race, turns: race.turns + written(race.rival, [turns]).turns }
}

pub fn first_turns(race: SavedRace, count: Int) -> SavedRace {
  SavedRace { ..race, turns: race.turns[..count].map(turn => turn) }
}

fn read_turn(words: Str) -> SavedTurn {
  (name, some(order)) = words.cut(',').0.trim().cut(' ') else panic("a turn has an order")
  runner = Runner.from_name(name.lower_ascii()) else panic("a turn names a horse")
  if order == "vents" { return spun(Move { runner, order: :vent }, false) }
  pressure = Pressure.of(order.to_int() else 0) else panic("a stride has a pressure")
  spun(Move { runner, order: :stride(pressure) }, words.ends_with("hiccup"))
}

// The first slot is a hiccup at any risk at all, and the last one never is.
pub fn spun(move: Move, hiccups: Bool) -> SavedTurn {
  SavedTurn { move, slot: if hiccups { 0 } else { 19 } }
}

pub fn notes_on(race: SavedRace) -> List<Note> { race.replay().turns.map(turn => Note(turn)) }

// You win by 17.
pub fn race_a() -> SavedRace {
  written(:jack, [
    "Kettle 3; Cinder 4, hiccup; Kettle 3; Rivet 4; Kettle 4; Cinder 4; Piston 4; Rivet 4",
    "Kettle 4; Cinder 4, hiccup; Piston 3, hiccup; Cinder vents; Piston 3; Cinder 4; Piston 2",
    "Cinder 4; Piston 3",
  ])
}

// You lose by 18.
pub fn race_b() -> SavedRace {
  written(:pym, [
    "Kettle 3; Cinder 3; Piston 3, hiccup; Cinder 4; Kettle 4; Cinder 4, hiccup; Kettle 3, hiccup",
    "Cinder vents; Piston 3, hiccup; Cinder 2; Piston 3; Rivet 4; Kettle 4, hiccup; Rivet 4",
    "Kettle 2; Rivet 4; Piston 3; Cinder 3; Kettle 2; Rivet 1",
  ])
}

// It's unfinished, and you lead by 5.
pub fn race_c() -> SavedRace {
  written(:pym, ["Piston 2; Cinder 4, hiccup; Kettle 4, hiccup; Rivet 2; Kettle 2; Rivet vents"])
}

// You pass up a sure win on turn 15, and still win by 9.
pub fn race_d() -> SavedRace {
  written(:jack, [
    "Kettle 3; Cinder 4; Kettle 1; Rivet 4; Kettle 4; Cinder 4; Kettle 4; Rivet 4; Piston 4",
    "Cinder 4; Piston 4; Cinder vents; Piston 4; Cinder 4; Piston 1, hiccup; Rivet 4, hiccup",
    "Piston vents; Rivet vents; Piston 1",
  ])
}

// It has every kind of highlight, and passes up a sure win on turn 29.
pub fn race_e() -> SavedRace {
  written(:jack, [
    "Kettle 3, hiccup; Cinder 4, hiccup; Piston 3; Rivet 4; Kettle 4; Cinder 4, hiccup",
    "Piston 4, hiccup; Rivet 4; Kettle vents; Cinder 4; Piston vents; Cinder vents; Kettle 2",
    "Cinder 4; Kettle 2; Cinder 4, hiccup; Kettle 4; Cinder 4, hiccup; Piston 4; Cinder vents",
    "Piston 4; Cinder 4, hiccup; Piston vents; Cinder 4, hiccup; Piston 2; Cinder 4, hiccup",
    "Kettle 2; Cinder vents; Piston 1, hiccup; Cinder 4; Piston 1",
  ])
}

// It's unfinished. Turn 23 is the order that's likeliest to win, and is a Mistake.
pub fn race_f() -> SavedRace {
  written(:jack, [
    "Kettle 3; Cinder 4; Piston 4; Rivet 4; Kettle 2; Cinder 4; Kettle vents; Rivet 4, hiccup",
    "Kettle 4; Cinder 4, hiccup; Piston vents; Cinder vents; Piston 4; Cinder 4; Kettle 4",
    "Cinder 4, hiccup; Piston 3; Cinder 4; Piston vents; Rivet 4; Piston 2; Rivet vents; Piston 1",
    "Rivet 4",
  ])
}

// You take both horses home at full pressure, with one hiccup. The rival ambles, and stops at 12
// and 10.
pub fn short_race() -> SavedRace {
  written(:jack, [
    "Kettle 4; Cinder 1; Kettle 4; Cinder 1; Kettle 4; Cinder 1; Kettle 4, hiccup; Cinder 1",
    "Kettle 1; Rivet 1; Piston 4; Rivet 2; Piston 3; Rivet 1, hiccup; Piston 4; Rivet 1; Piston 1",
  ])
}

// This leaves Rivet, Piston and Kettle on the verge at 2, 3 and 4, and Cinder at 6.
pub fn three_on_the_verge() -> SavedRace {
  written(:jack, [
    "Piston 2; Cinder 4, hiccup; Kettle 4, hiccup; Rivet 2; Kettle 2; Rivet vents; Kettle vents",
    "Cinder 4",
  ])
}

// You ride as The Engine would, and hiccup whenever you can. Mad Jack never does.
pub fn cursed_race() -> SavedRace {
  var race = SavedRace {}
  loop {
    field = race.replay().field
    is_yours = field.to_move == :you
    decision = (if is_yours { Rival.engine } else { Rival.jack }).decide(field) else return race
    race.turns.push(spun(decision.move, is_yours))
  }
}

// You both ride as Mad Jack does, and the wheel treats you about alike.
pub fn baffling_race() -> SavedRace {
  var race = SavedRace {}
  while Rival.jack.decide(race.replay().field) is some(decision) {
    hiccups = [8, 10, 15, 16, 18, 21, 23].has(race.turns.size + 1)
    race.turns.push(spun(decision.move, hiccups))
  }

  race
}
