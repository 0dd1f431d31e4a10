// Why the solver's answers are true. Every lead is reached by real pulls. And until one is dropped
// for the width, every way to finish within the limit passes through some lead of each round.
part of solver

spec fn follows(earlier: Stall, stall: Stall) -> Bool {
  stall.pulls.last() is some(column)
    and stall.pulls == earlier.pulls + [column]
    and earlier.position().next(column) == stall.position()
}

spec fn follows_one_of(leads: [Lead], stall: Stall) -> Bool {
  any lead in leads { follows(lead.stall, stall) }
}

proof fn is_reached(start: Stall, leads: [Lead], stall: Stall) {
  require follows_one_of(leads, stall), every lead in leads { start.leads_to(lead.stall) }
  claim start.leads_to(stall)

  if leads.first_where(lead => follows(lead.stall, stall)) is some(lead) {
    passes_through(start, lead.stall, stall.pulls)
  }
}

// Each way to finish within the limit is, after this many pulls, at the position of some lead.
spec fn misses_no_way(start: Stall, leads: [Lead], rounds: Int, max_pulls: Int) -> Bool {
  every columns: List<Int> {
    if start.position().is_finished_by(columns) and start.pulls.size + columns.size <= max_pulls {
      0 <= rounds <= columns.size
        and any lead in leads { lead.stall.position().is_finished_by(columns[rounds..]) }
    }
  }
}

// A lead is at this position, or else it can't be finished in the pulls that are left.
spec fn covers(leads: [Lead], at: Position, pulls_left: Int) -> Bool {
  (any lead in leads { lead.stall.position() == at }) or every columns: List<Int> {
    if at.is_finished_by(columns) { columns.size > pulls_left }
  }
}

spec fn covers_pull(later: [Lead], stall: Stall, column: Int, max_pulls: Int) -> Bool {
  next = stall.position().next(column) else return true
  covers(later, next, max_pulls - stall.pulls.size - 1)
}

spec fn is_explored(stall: Stall, later: [Lead], max_pulls: Int) -> Bool {
  every column in 0..stall.pyramid.width() { covers_pull(later, stall, column, max_pulls) }
}

// The stall belongs to the same game as the other, and is this many pulls ahead of it.
spec fn is_in_round(stall: Stall, other: Stall, ahead: Int) -> Bool {
  stall.position().has_same_setup(other.position()) and stall.pulls.size == other.pulls.size + ahead
}

spec fn covers_all_seen(later: [Lead], seen: Set<Text>, earlier: Stall, max_pulls: Int) -> Bool {
  every stall: Stall {
    every text in seen {
      if is_in_round(stall, earlier, 1) and text.bytes == text_of(stall) {
        covers(later, stall.position(), max_pulls - earlier.pulls.size - 1)
      }
    }
  }
}

proof fn still_misses_no_way(
  start: Stall,
  leads: [Lead],
  later: [Lead],
  rounds: Int,
  max_pulls: Int,
) {
  require misses_no_way(start, leads, rounds, max_pulls), rounds >= 0
  require every lead in leads {
    not lead.stall.is_finished() and is_explored(lead.stall, later, max_pulls)
  }

  require every lead in leads { lead.stall.pulls.size == start.pulls.size + rounds }
  claim misses_no_way(start, later, rounds + 1, max_pulls)
}

// The rest shows that within one game, the text of a position says all that matters about it.
spec fn letter(place: Kind?) -> u8 {
  if place is some(it) { u8('0' + Int(it.ripeness) * 10 + it.weight) } else { '.' }
}

spec fn letters(rows: [List<Kind?>]) -> [u8] {
  rows.flat_map(row => row.map(place => letter(place)))
}

spec fn text_of(stall: Stall) -> [u8] {
  opaque
  "{stall.sold.size} {ounces_to_go(stall.position())} ".bytes + letters(stall.position().pile.rows)
}

spec fn ounces_to_go(at: Position) -> Int {
  order = at.orders.get(at.served) else return 0
  order.weight - at.in_bag
}

proof fn letters_tell_rows_apart(a: [List<Kind?>], b: [List<Kind?>]) {
  require a.size == b.size, every row in 0..a.size { a[row].size == b[row].size }
  decreases a.size
  claim letters(a).size == letters(b).size
  claim if letters(a) == letters(b) { a == b }

  if a.size > 0 {
    top = a.size - 1
    letters_tell_rows_apart(a[..top], b[..top])
  }
}

proof fn text_tells_stalls_apart(a: Stall, b: Stall) {
  require a.position().has_same_setup(b.position()), text_of(a) == text_of(b)
  claim a.position() == b.position()

  letters_tell_rows_apart(a.position().pile.rows, b.position().pile.rows)
}

// So a position that's skipped, because its text was seen, has been dealt with already.
proof fn only_twins_share_a_text(stall: Stall) {
  claim every other: Stall {
    if stall.position().has_same_setup(other.position()) and text_of(stall) == text_of(other) {
      stall.position() == other.position()
    }
  } by {
    text_tells_stalls_apart(stall, other)
  }
}
