// Where the player left off. Only pulls are saved, those that were made and those that hints
// promised, and they're replayed under the rules.
import json { Json }
import time { Date }
import ./daily
import ./levels
import ./puzzle { Puzzle }
import ./stall { Stall }

pub data Bookmark { puzzle_id: Text = "", pulls: List<Int> = [], promised: List<List<Int>> = [] }
Bookmark is Json

// A bookmark for a puzzle that this page doesn't have opens the first stall.
pub fn Bookmark.puzzle(self) -> Puzzle {
  if Date.parse(@puzzle_id) is some(date) { return daily.for_date(date) }
  levels.all.first_where(level => level.id == @puzzle_id) else levels.all[0]
}

// Starts afresh if the pulls belong to another puzzle, or can't be made.
pub fn Bookmark.resume(self, puzzle: Puzzle) -> Stall {
  if puzzle.id != @puzzle_id { return puzzle.opening }
  puzzle.opening.after(@pulls) else puzzle.opening
}

// Leaves out any promised route that doesn't finish the puzzle.
pub fn Bookmark.routes_for(self, puzzle: Puzzle) -> List<List<Int>> {
  @promised.filter(route => puzzle.opening.after(route)?.is_finished() == true)
}
