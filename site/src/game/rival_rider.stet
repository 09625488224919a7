// Has the rival think, and then take its turn.
import ./game
import ./on_screen
import ./on_track
import ../background

const thinking_time = 450ms

task ride {
  run while on_screen.is_rivals_turn
  restart on on_track.race, on_track.rival

  // The rival can't try one move, and then take another.
  claim game.take_turn.calls.size <= 1

  await sleep(thinking_time)
  (rider, seen) = (on_track.rival, on_track.race.field)
  choice = await background.run(() => rider.decide(seen))
  game.take_turn(choice else panic("a rival always has a move"))
}
