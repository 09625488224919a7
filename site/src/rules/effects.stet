// What a move does to the other horses, for the page to put into words and pictures.
import ./field { Field }
import ./move { Move, Runner }

pub data Setback { runner: Runner, lengths: Int }

// The horse that's jostled by a clean stride, or kicked by a hiccup.
pub fn setback(field: Field, move: Move, hiccups: Bool) -> Setback? {
  next = field.after(move, hiccups)
  runner = try Runner.all.first_where(other => next.horse(other).at < field.horse(other).at)
  Setback { runner, lengths: field.horse(runner).at - next.horse(runner).at }
}

pub fn blown_aside(field: Field, venting: Runner) -> List<Runner> {
  Runner.all.filter(other => field.is_in_blast(venting, other))
}
