// Kettle's orders are on the number row, and Piston's are on the row below it.
import widgets/shortcuts { Command, Keys }
import ./rules/move { Move, Runner, orders }
import ./words

pub const commands =
  row(:kettle, ["1", "2", "3", "4", "5"]) + row(:piston, ["q", "w", "e", "r", "t"])

fn row(runner: Runner, keys: List<Keys>) -> List<Command<Move>> {
  List.filled_by(orders.size, i => {
    move = Move { runner, order: orders[i] }
    Command { id: move, label: words.move_name(move), keys: keys[i] }
  })
}

pub fn key_for(move: Move) -> Text {
  commands.first_where(command => command.id == move)?.keys.upper_ascii() else ""
}
