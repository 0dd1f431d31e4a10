// The game that's being played.
import ./levels

pub var puzzle = levels.all[0]
pub var stall = levels.all[0].opening

pub fn pull(column: Int) { _ = @stall.pull(column) }

pub fn undo() {
  if not @stall.pulls.is_empty() { rewind_to(@stall.pulls.size - 1) }
}

pub fn restart() { rewind_to(0) }

// Going back is replaying fewer pulls, so it can't reach a position that the rules wouldn't.
fn rewind_to(pull_count: Int) {
  @stall =
    @puzzle.opening.after(@stall.pulls[..pull_count]) else panic("these pulls were made before")
}
