// Advice on what to pull next.
import ./puzzle { Puzzle }
import ./solver { Answer }
import ./stall { Stall }

// This keeps a search of the largest stall to a fraction of a second.
const search_width = 300

// The routes that earlier hints `promised` still count, since a new search might miss them. But
// they were worked out for other positions, so they give way to a shorter route from here.
pub fn find(puzzle: Puzzle, stall: Stall, promised: [List<Int>]) -> Answer {
  // A player who is on a promised route is never sent a longer way, or left without one.
  claim every route in promised {
    if route.size > stall.pulls.size and route[..stall.pulls.size] == stall.pulls {
      promises_at_most(result, route.size)
    }
  }

  fresh = find_afresh(puzzle, stall)
  open_routes = promised.filter(route => continues(route, stall))
  best = open_routes.min_by(route => route.size) else return fresh
  if fresh.route() is some(route) and route.size < best.size { fresh } else { :found(best) }
}

fn find_afresh(puzzle: Puzzle, stall: Stall) -> Answer {
  if continues(puzzle.solution, stall) { return :shortest(puzzle.solution) }
  solver.solve(stall, search_width)
}

fn continues(route: [Int], stall: Stall) -> Bool {
  route.size > stall.pulls.size and route[..stall.pulls.size] == stall.pulls
}

// The answer gives a way to finish, in no more than this many pulls in all.
spec fn promises_at_most(answer: Answer, pulls: Int) -> Bool {
  answer.route() is some(route) and route.size <= pulls
}

// Whatever was hinted before, a hint is as good as if it were the first to be asked for.
pub proof fn asking_never_spoils_a_later_hint(puzzle: Puzzle, stall: Stall, promised: [List<Int>]) {
  claim if find(puzzle, stall, []).route() is some(fresh) {
    promises_at_most(find(puzzle, stall, promised), fresh.size)
  }
}
