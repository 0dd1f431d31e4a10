// Advice on what to pull next.
import ./puzzle { Puzzle }
import ./solver { Answer }
import ./stall { Stall, passes_through }

// This keeps a search of the largest stall to a fraction of a second.
const search_width = 300

// The routes that earlier hints `promised` still count, since a new search might miss them. But
// they were worked out for other positions, so they give way to a shorter route from here.
pub fn find(puzzle: Puzzle, stall: Stall, promised: [List<Int>]) -> Answer {
  // A player who is on a promised route is never sent a longer way, or left without one.
  claim every route in promised {
    if route.size > stall.pulls.size and route[..stall.pulls.size] == stall.pulls {
      promises_at_most(result, route.size)
    }
  }

  // The route that it offers begins with the pulls that were made.
  claim if result.route() is some(route) { stall.pulls.is_prefix_of(route) }

  // It finishes the stall too, given that the stall and the promises are this puzzle's.
  claim if result.route() is some(route)
      and puzzle.opening.leads_to(stall)
      and (every it in promised { puzzle.opening.is_finished_by(it) }) {
    stall.is_finished_by(route)
  }

  // It says that there's no way to finish only if there's none.
  claim if result == :impossible {
    every columns: List<Int> { not stall.position().is_finished_by(columns) }
  }

  proof open_routes_still_finish(puzzle.opening, stall)
  fresh = find_afresh(puzzle, stall)
  open_routes = promised.filter(route => continues(route, stall))
  best = open_routes.min_by(route => route.size) else return fresh
  if fresh.route() is some(route) and route.size < best.size { fresh } else { :found(best) }
}

fn find_afresh(puzzle: Puzzle, stall: Stall) -> Answer {
  if continues(puzzle.solution, stall) { return :shortest(puzzle.solution) }
  solver.solve(stall, search_width)
}

fn continues(route: [Int], stall: Stall) -> Bool {
  route.size > stall.pulls.size and route[..stall.pulls.size] == stall.pulls
}

// The answer gives a way to finish, in no more than this many pulls in all.
pub spec fn promises_at_most(answer: Answer, pulls: Int) -> Bool {
  answer.route() is some(route) and route.size <= pulls
}

pub proof fn open_routes_still_finish(opening: Stall, stall: Stall) {
  claim every route: List<Int> {
    if opening.leads_to(stall)
        and opening.is_finished_by(route)
        and stall.pulls.is_prefix_of(route) {
      stall.is_finished_by(route)
    }
  } by {
    passes_through(opening, stall, route)
  }
}

// Whatever was hinted before, a hint is as good as if it were the first to be asked for.
pub proof fn asking_never_spoils_a_later_hint(puzzle: Puzzle, stall: Stall, promised: [List<Int>]) {
  claim if find(puzzle, stall, []).route() is some(fresh) {
    promises_at_most(find(puzzle, stall, promised), fresh.size)
  }
}
