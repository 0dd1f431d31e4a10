// Advice on what to pull next.
import ./puzzle { Puzzle }
import ./solver { Answer }
import ./stall { Stall }

// This keeps a search of the largest stall to a fraction of a second.
const search_width = 300

// While the player follows the solution or the `earlier` hint, that still stands. A new search
// might miss it, and a run of hints should never change its mind.
pub fn find(puzzle: Puzzle, stall: Stall, earlier: Answer) -> Answer {
  if continues(puzzle.solution, stall) { return :shortest(puzzle.solution) }
  if earlier.route() is some(route) and continues(route, stall) { return earlier }
  solver.solve(stall, search_width)
}

fn continues(route: [Int], stall: Stall) -> Bool {
  route.size > stall.pulls.size and route[..stall.pulls.size] == stall.pulls
}
