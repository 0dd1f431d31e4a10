// The keyboard's shortcuts.
import widgets/shortcuts { Command }
import ./game

pub type Move = pull(column: Int) | undo | restart | hint

// The help lists these one by one, and explains the digits in a sentence.
pub const tools: List<Command<Move>> = [
  Command { id: Move.undo, label: "Undo", keys: "z" },
  Command { id: Move.restart, label: "Restart", keys: "r" },
  Command { id: Move.hint, label: "Hint", keys: "h" },
]

var listener = shortcuts.Listener()

fn pull_command(column: Int) -> Command<Move> {
  Command { id: Move.pull(column), label: "Pull number {column + 1}", keys: "{column + 1}" }
}

pub fn press(key: KeyEvent) {
  game.use_finger(false)
  pulls = List.filled_by(game.stall.pyramid.width(), pull_command)
  move = @listener.press(key, tools + pulls) else return
  match move {
    // A key that's held a moment too long mustn't empty its column.
    :pull(column) => if not key.repeat { game.pull(column) }
    :undo => game.undo()
    :restart => game.restart()
    :hint => game.show_hint()
  }
}
