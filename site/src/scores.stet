// The fewest pulls in which each puzzle has been finished.
import json { Json }
import ./puzzle { Puzzle, stars }
import ./stall { Stall }

pub data Scores { best: Map<Text, Size> = Map() }
Scores is Json

pub fn Scores.record(edit self, puzzle_id: Str, stall: Stall) {
  // A best score is never lost or made worse, and only a finished game counts.
  claim every id, pulls in old @best { @best.get(id) is some(now) and now <= pulls }
  claim if stall.is_finished() {
    @best.get(puzzle_id) == min(stall.pulls.size, (old @best).get(puzzle_id) else stall.pulls.size)
  } else {
    identical(self, old self)
  }

  // No other puzzle's score is changed, or made up.
  claim every id: Text { id == puzzle_id or @best.get(id) == (old @best).get(id) }

  // Nobody is credited with a score that they didn't earn.
  claim every id, pulls in @best {
    (old @best).get(id) == pulls
      or (id == puzzle_id and stall.sold.size == stall.orders.size and pulls == stall.pulls.size)
  }

  if not stall.is_finished() { return }
  edit best = @best.get_or_insert(puzzle_id, stall.pulls.size)
  if stall.pulls.size < best { best = stall.pulls.size }
}

pub fn Scores.stars_for(self, puzzle: Puzzle) -> Int {
  claim result
    == if @best.get(puzzle.id) is some(best) { stars(best, puzzle.solution.size) } else { 0 }

  pulls = @best.get(puzzle.id) else return 0
  stars(pulls, puzzle.par())
}
