// The page's wording for horses, moves and turns.
import ./rules/effects { blown_aside, setback }
import ./rules/field { Field }
import ./rules/horse { Horse, gate, percent }
import ./rules/move { Move, Pressure, Runner }
import ./rules/rival { Rival }
import ./rules/turn { Turn }

pub fn whereabouts(horse: Horse) -> Text {
  if horse.at == gate { return "in the gate" }
  if horse.is_home() { return "home" }
  if horse.is_aside { "on the verge at {horse.at}" } else { "at {horse.at}" }
}

pub fn move_name(move: Move) -> Text {
  match move.order {
    :stride(pressure) => "{move.runner.label}, pressure {pressure}"
    :vent => "{move.runner.label}, vent"
  }
}

pub fn names(runners: [Runner]) -> Text { runners.map(runner => "{runner.label}").join(" and ") }

pub fn odds(field: Field, move: Move) -> Text { "{percent(field.risk(move))}%" }

pub fn result(field: Field, rival: Rival) -> Text {
  margin = field.lead(:you).abs().with_noun("length", "lengths")
  if field.lead(:you) > 0 {
    "You beat {rival.label} by {margin}."
  } else {
    "{rival.label} beat you by {margin}."
  }
}

pub fn commentary(turn: Turn) -> Text {
  (field, move) = (turn.decision.field, turn.decision.move)
  match move.order {
    :vent => tell_vent(field, move.runner)
    :stride(_) if turn.hiccuped() => tell_hiccup(field, move)
    :stride(pressure) => tell_stride(field, move, pressure)
  }
}

fn tell_vent(field: Field, runner: Runner) -> Text {
  blown = blown_aside(field, runner)
  if blown.is_empty() { return "{runner.label} vents, and cools right down." }
  "{runner.label} vents, and blows {names(blown)} aside."
}

fn tell_hiccup(field: Field, move: Move) -> Text {
  opening = "Hic! {move.runner.label} misfires at {odds(field, move)}"
  kick = setback(field, move, true) else return "{opening}, and kicks thin air."
  "{opening}, and kicks {kick.runner.label} back {kick.lengths}."
}

fn tell_stride(field: Field, move: Move, pressure: Pressure) -> Text {
  next = field.after(move, false).horse(move.runner)
  if next.is_home() { return "{move.runner.label} is home!" }
  opening = "{move.runner.label} {gait(pressure)} to {next.at}"
  jostle = setback(field, move, false) else return "{opening}."
  "{opening}, and jostles {jostle.runner.label} back {jostle.lengths}."
}

table gait(pressure: Pressure) -> Str {
  1 => "trots"
  2 => "canters"
  3 => "gallops"
  4 => "thunders"
}
