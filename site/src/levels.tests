import ./samples { fingerprint }
import ./solver

test "each stall's solution serves everyone" {
  for level in all {
    expect level.opening.after(level.solution)?.is_finished() == true
  }
}

test "no stall can be cleared in fewer pulls than its par" {
  set_time_limit(120s)
  level = all[each(0..all.size)]
  expect solver.solve(level.opening, 1_000_000, max_pulls: level.par() - 1) == :impossible
}

test "no two stalls share a score" { expect Set.of(all.map(level => level.id)).size == all.size }

// Scores are saved by id, and would mean nothing against another pyramid.
test "a numbered stall never changes" { expect fingerprint(all[..12]) == "6a175a77b6820e44" }
