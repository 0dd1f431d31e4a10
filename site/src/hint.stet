// Advice on what to pull next.
import ./puzzle { Puzzle }
import ./solver { Answer }
import ./stall { Stall }

// This keeps a search of the largest stall to a fraction of a second.
const search_width = 300

// The `earlier` hint stands while the player is on its route, since a new search might miss it.
// But it was worked out for another position, so it gives way if there's a shorter route from here.
pub fn find(puzzle: Puzzle, stall: Stall, earlier: Answer) -> Answer {
  fresh = find_afresh(puzzle, stall)
  route = earlier.route() else return fresh
  if not continues(route, stall) { return fresh }
  if fresh.route() is some(other) and other.size < route.size { fresh } else { :found(route) }
}

fn find_afresh(puzzle: Puzzle, stall: Stall) -> Answer {
  if continues(puzzle.solution, stall) { return :shortest(puzzle.solution) }
  solver.solve(stall, search_width)
}

fn continues(route: [Int], stall: Stall) -> Bool {
  route.size > stall.pulls.size and route[..stall.pulls.size] == stall.pulls
}

// The answer gives a way to finish, in no more than this many pulls in all.
spec fn promises_at_most(answer: Answer, pulls: Int) -> Bool {
  answer.route() is some(route) and route.size <= pulls
}

// Whatever was hinted before, a hint is as good as if it were the first to be asked for.
pub proof fn asking_never_spoils_a_later_hint(puzzle: Puzzle, stall: Stall, earlier: Answer) {
  claim if find(puzzle, stall, :unknown).route() is some(fresh) {
    promises_at_most(find(puzzle, stall, earlier), fresh.size)
  }
}
