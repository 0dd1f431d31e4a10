// Advice on what to pull next.
import ./puzzle { Puzzle }
import ./solver { Answer }
import ./stall { Stall }

// This keeps a search of the largest stall to a fraction of a second.
const search_width = 300

// The routes that earlier hints `promised` still count, since a new search might miss them. But
// they were worked out for other positions, so they give way to a shorter route from here.
pub fn find(puzzle: Puzzle, stall: Stall, promised: [List<Int>]) -> Answer {
  // A player for whom the rest of a promised route would do is never sent a longer way, or left
  // without one.
  claim every route in promised {
    if route.size >= stall.pulls.size
        and stall.position().is_finished_by(route[stall.pulls.size..]) {
      promises_at_most(result, route.size)
    }
  }

  // The route that it offers begins with the pulls that were made, and finishes the stall.
  claim if result.route() is some(route) { stall.is_finished_by(route) }

  // It says that there's no way to finish only if there's none.
  claim if result == :impossible {
    every columns: List<Int> { not stall.position().is_finished_by(columns) }
  }

  fresh = find_afresh(puzzle, stall)
  open_routes = promised.filter_map(route => join(route, stall))
  best = open_routes.min_by(route => route.size) else return fresh
  if fresh.route() is some(route) and route.size < best.size { fresh } else { :found(best) }
}

fn find_afresh(puzzle: Puzzle, stall: Stall) -> Answer {
  if join(puzzle.solution, stall) is some(route) {
    return if puzzle.has_target() { :found(route) } else { :shortest(route) }
  }

  solver.solve(stall, search_width)
}

// The pulls that were made and then the rest of the route, or none if that wouldn't finish the
// stall. The two needn't begin alike, since pulls in another order can leave the same position.
fn join(route: [Int], stall: Stall) -> List<Int>? {
  if route.size < stall.pulls.size { return none }
  rest = route[stall.pulls.size..]
  if stall.would_finish(rest) { stall.pulls + rest } else { none }
}

// The answer gives a way to finish, in no more than this many pulls in all.
pub spec fn promises_at_most(answer: Answer, pulls: Int) -> Bool {
  answer.route() is some(route) and route.size <= pulls
}

// Whatever was hinted before, a hint is as good as if it were the first to be asked for.
pub proof fn asking_never_spoils_a_later_hint(puzzle: Puzzle, stall: Stall, promised: [List<Int>]) {
  claim if find(puzzle, stall, []).route() is some(fresh) {
    promises_at_most(find(puzzle, stall, promised), fresh.size)
  }
}
