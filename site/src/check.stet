// Finds out whether a made stall can be finished, and in how few pulls.
import ./design { Design, RowCount }
import ./made { Made, Title }
import ./puzzle { Puzzle }
import ./solver { Answer }
import ./stall { Stall }

pub type Verdict = playable(Made) | impossible | unknown

// The search is bounded by its work and not by a clock, so that every device gives the same answer.
// Links are checked as they're opened, so a narrower search would break some that have been sent.
table search_width(row_count: RowCount) -> Size {
  3..=4 => solver.full_width
  5     => 2000
  6     => 1000
  else  => 500
}

pub fn check(title: Title, design: Design) -> Verdict {
  claim if result is :playable(made) {
    made.title == title and made.design == design and keeps_its_word(made.puzzle())
  }

  // It says that a stall can't be finished only if it can't.
  claim if result == :impossible {
    every columns: List<Int> { not design.opening().position().is_finished_by(columns) }
  }

  // Up to four rows, the answer is certain.
  claim if design.row_count <= 4 {
    result == :impossible or (result is :playable(made) and made.is_par)
  }

  match search(design.opening(), search_width(design.row_count)) {
    :shortest(solution) => :playable(Made { title, design, solution, is_par: true })
    :found(solution) => :playable(Made { title, design, solution, is_par: false })
    :impossible => :impossible
    :unknown => :unknown
  }
}

// It can be finished in the pulls that it shows, and if it calls them par they can't be beaten.
spec fn keeps_its_word(puzzle: Puzzle) -> Bool {
  start = puzzle.opening.position()
  start.is_finished_by(puzzle.solution)
    and (puzzle.has_target() or every columns: List<Int> {
      if start.is_finished_by(columns) { columns.size >= puzzle.par() }
    })
}

// Once a way is known, a search for a shorter one can rule out far more, and so is often certain.
fn search(opening: Stall, width: Size) -> Answer {
  first = solver.solve(opening, width)
  :found(route) = first else return first
  match solver.solve(opening, width, max_pulls: route.size - 1) {
    :impossible => :shortest(route)
    :unknown => first
    shorter => shorter
  }
}
