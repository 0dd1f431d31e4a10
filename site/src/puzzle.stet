// A stall to clear, with the score to aim for.
import ./design { Design, most_ounces }
import ./made { Made }
import ./stall { Stall }

// Scores are saved under the id, so a puzzle that's changed needs a new one.
pub data Puzzle {
  id: Text,
  title: Text,
  advice: Text,
  opening: Stall,
  solution: List<Int>,
  made: Made? = none,
}
  // Par can be made. This is checked for the numbered stalls as the page is built.
  where opening.pulls.is_empty() and opening.would_finish(solution)

pub fn Puzzle.par(self) -> Size { @solution.size }

// A made stall's par may be beatable. It earns stars all the same, but the page calls it a target.
pub fn Puzzle.has_target(self) -> Bool { @made?.is_par == false }

pub data OrderTooHeavy {}

// Its opening, to copy or to flip. A daily stall can have a heavier order than a made one may.
pub fn Puzzle.as_design(self) -> Design {
  claim fails == @opening.orders.any(order => order.weight > 40)
  claim if succeeds { Design.copy_of(@opening) == result }

  if @opening.orders.any(order => order.weight > most_ounces) { fail OrderTooHeavy {} }
  Design.copy_of(@opening) else panic("every stall on the page keeps a made one's other limits")
}

// This many pulls over par still earn two stars.
pub const leeway = 2

pub fn stars(pulls: Size, par: Size) -> Int {
  claim 1 <= result <= 3 and (result == 3) == (pulls <= par)
  claim (result == 2) == (1 <= pulls - par <= 2)

  if pulls <= par { 3 } else if pulls <= par + leeway { 2 } else { 1 }
}

pub proof fn fewer_pulls_never_cost_a_star(fewer: Size, more: Size, par: Size) {
  claim if fewer <= more { stars(fewer, par) >= stars(more, par) }
}

expect [4, 5, 6, 7, 20].map(pulls => stars(pulls, 4)) == [3, 2, 2, 1, 1]
