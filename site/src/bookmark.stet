// Where the player left off. Only pulls are saved, those that were made and those that hints
// promised, and they're replayed under the rules.
import json { Json }
import time { Date }
import ./attempt { Attempt }
import ./daily
import ./levels
import ./puzzle { Puzzle }

pub data Bookmark { puzzle_id: Text = "", pulls: List<Int> = [], promised: List<List<Int>> = [] }
Bookmark is Json

pub fn Bookmark.of(attempt: Attempt) -> Bookmark {
  Bookmark { puzzle_id: attempt.puzzle.id, pulls: attempt.stall.pulls, promised: attempt.promised }
}

// A bookmark for a puzzle that this page doesn't have opens the first stall.
pub fn Bookmark.puzzle(self) -> Puzzle {
  if Date.parse(@puzzle_id) is some(date) { return daily.for_date(date) }
  levels.all.first_where(level => level.id == @puzzle_id) else levels.all[0]
}

// Starts afresh if the bookmark belongs to another puzzle.
pub fn Bookmark.resume(self, puzzle: Puzzle) -> Attempt {
  if puzzle.id == @puzzle_id { Attempt.resume(puzzle, @pulls, @promised) } else { Attempt(puzzle) }
}

pub proof fn keeps_the_place_and_every_promise(saved: Attempt) {
  spec resumed = Bookmark.of(saved).resume(saved.puzzle)
  claim resumed.stall.pulls == saved.stall.pulls
    and resumed.stall.position() == saved.stall.position()
  claim every route in saved.promised { resumed.promised.has(route) }
}
