// A player's go at one puzzle. Its parts are kept together so that no handler can put them out of
// step, since a hint is only true if they agree.
import ./hint { promises_at_most }
import ./position { splits_every_route }
import ./puzzle { Puzzle }
import ./solver { Answer }
import ./stall { Stall, passes_through }

pub type Attempt {
  pub readonly puzzle: Puzzle,
  pub readonly stall: Stall,
  // Every route that a hint has offered for this puzzle.
  pub readonly promised: List<List<Int>>,
}
  claim @puzzle.opening.leads_to(@stall)
  claim every route in @promised { @puzzle.opening.is_finished_by(route) }
  // No promise is ever forgotten.
  claim every method {
    @puzzle == old @puzzle and (old @promised).is_prefix_of(@promised)
  }

// Starts afresh if the pulls can't be made, and leaves out any route that doesn't finish the
// puzzle.
pub fn Attempt.resume(puzzle: Puzzle, pulls: [Int], routes: [List<Int>]) -> Attempt {
  claim result.puzzle == puzzle
  claim if puzzle.opening.position().after(pulls) is none {
    result.stall.pulls.is_empty()
  } else {
    result.stall.pulls == pulls
  }

  claim every route in routes {
    result.promised.has(route) == puzzle.opening.is_finished_by(route)
  }

  Attempt {
    puzzle,
    stall: puzzle.opening.after(pulls) else puzzle.opening,
    promised: routes.filter(route => puzzle.opening.would_finish(route)),
  }
}

pub fn Attempt.is_same_game(self, other: Attempt) -> Bool {
  @puzzle.id == other.puzzle.id and @stall.pulls == other.stall.pulls
}

// Does nothing if that column can't be pulled.
pub fn Attempt.pull(edit self, column: Int) {
  spec before = old @stall
  claim if before.can_pull(column) {
    @stall.pulls == before.pulls + [column]
  } else {
    @stall == before
  }

  _ = @stall.pull(column)
  proof passes_through(@puzzle.opening, before, @stall.pulls)
}

// Going back is replaying fewer pulls, so it can't reach a position that the rules wouldn't.
pub fn Attempt.rewind_to(edit self, pull_count: Int) {
  require 0 <= pull_count <= @stall.pulls.size
  claim @stall.pulls == (old @stall.pulls)[..pull_count]

  @stall =
    @puzzle.opening.after(@stall.pulls[..pull_count]) else panic("these pulls were made before")
}

pub fn Attempt.ask_for_hint(edit self) -> Answer {
  require not @stall.is_finished()
  claim @stall == old @stall

  // The route begins with the pulls that were made, finishes the stall, and is remembered.
  claim if result.route() is some(route) { @stall.is_finished_by(route) and @promised.has(route) }

  // The player is never told to pull a tomato that isn't there.
  claim if result.route() is some(route) {
    route.get(@stall.pulls.size) is some(column) and @stall.can_pull(column)
  }

  // Nor is a game that can still be finished ever called lost.
  claim if result == :impossible {
    every columns: List<Int> { not @stall.position().is_finished_by(columns) }
  }

  // Whatever was hinted before, it's as good as the first hint on a fresh page.
  claim if hint.find(@puzzle, @stall, []).route() is some(fresh) {
    promises_at_most(result, fresh.size)
  }

  // A promise is kept whenever the player is on its way.
  claim every route in old @promised {
    if @stall.pulls.is_prefix_of(route) { promises_at_most(result, route.size) }
  }

  // It's kept too if they came to a position on its way by other pulls.
  claim every route in old @promised {
    if @stall.pulls.size <= route.size
        and @puzzle.opening.position().after(route[..@stall.pulls.size]) == @stall.position() {
      promises_at_most(result, route.size)
    }
  }

  answer = hint.find(@puzzle, @stall, @promised)
  proof hint.asking_never_spoils_a_later_hint(@puzzle, @stall, @promised)
  proof splits_every_route(@puzzle.opening.position(), @stall.pulls.size)
  if answer.route() is some(route) and not @promised.has(route) {
    proof passes_through(@puzzle.opening, @stall, route)
    @promised.push(route)
  }

  answer
}
