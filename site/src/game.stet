// The game that's being played.
import ./levels

pub var puzzle = levels.all[0]
pub var stall = levels.all[0].opening

pub fn pull(column: Int) { _ = @stall.pull(column) }
