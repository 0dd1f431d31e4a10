// Advice on what to pull next.
import ./puzzle { Puzzle }
import ./solver { Answer }
import ./stall { Stall }

// This keeps a search of the largest stall to a fraction of a second.
const search_width = 300

// While the player follows the solution or the `earlier` hint, that still stands. A new search
// might miss it, and a run of hints should never change its mind.
pub fn find(puzzle: Puzzle, stall: Stall, earlier: Answer) -> Answer {
  if continues(puzzle.solution, stall) { return :shortest(puzzle.solution) }
  if earlier.route() is some(route) and continues(route, stall) { return earlier }
  solver.solve(stall, search_width)
}

fn continues(route: [Int], stall: Stall) -> Bool {
  route.size > stall.pulls.size and route[..stall.pulls.size] == stall.pulls
}

// The answer gives a way to finish, in no more than this many pulls in all.
spec fn promises_at_most(answer: Answer, pulls: Int) -> Bool {
  answer.route() is some(route) and route.size <= pulls
}

// Whatever was hinted before, a hint is as good as if it were the first to be asked for.
pub proof fn asking_never_spoils_a_later_hint(puzzle: Puzzle, stall: Stall, earlier: Answer) {
  claim if find(puzzle, stall, :unknown).route() is some(fresh) {
    promises_at_most(find(puzzle, stall, earlier), fresh.size)
  }
}
