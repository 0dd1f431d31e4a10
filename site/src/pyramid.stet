// The pyramid, and the avalanche that follows a pull.
//
// Rows count up from the counter, and columns from each row's left end. So the two places above
// (row, column) are (row + 1, column - 1) on the left and (row + 1, column) on the right.
import ./pile { Pile, kind_of }
import ./tomato { Tomato }

pub type Row = List<Tomato?>

pub type Pyramid { pub readonly rows: List<Row> }
  claim nothing_hangs(@rows)

// How many there are in a full pyramid.
pub fn tomato_count(rows: Int) -> Int { rows * (rows + 1) / 2 }

// Every tomato above the bottom row rests on two others.
fn nothing_hangs(rows: [Row]) -> Bool {
  claim result == every row in 1..rows.size {
    every column in 0..rows[row].size { is_steady(rows, row, column) }
  }

  for row in 1..rows.size {
    for column in 0..rows[row].size {
      if not is_steady(rows, row, column) { return false }
    }
  }

  true
}

fn is_steady(rows: [Row], row: Int, column: Int) -> Bool {
  tomato_at(rows, row, column) is none
    or (tomato_at(rows, row - 1, column) is not none
      and tomato_at(rows, row - 1, column + 1) is not none)
}

fn tomato_at(rows: [Row], row: Int, column: Int) -> Tomato? {
  if 0 <= row < rows.size and 0 <= column < rows[row].size { rows[row][column] } else { none }
}

// Takes the bottom row first. Gives none if a tomato would hang over a hole.
pub fn Pyramid.stack(take rows: List<Row>) -> Pyramid? {
  if nothing_hangs(rows) { Pyramid { rows } } else { none }
}

// Gives none for a hole, and for any place outside the pyramid.
pub fn Pyramid.at(self, row: Int, column: Int) -> Tomato? { tomato_at(@rows, row, column) }

// The number of places in the bottom row.
pub fn Pyramid.width(self) -> Int { @rows.first()?.size else 0 }

// The column, in the row above, of the tomato that would roll into a gap here.
fn Pyramid.roller(self, row: Int, column: Int) -> Int? {
  match (@at(row + 1, column - 1), @at(row + 1, column)) {
    (some(left), some(right)) => if left.weight >= right.weight { column - 1 } else { column }
    (some(_), none) => column - 1
    (none, some(_)) => column
    (none, none) => none
  }
}

// A hole weighs nothing, so any tomato is heavier.
spec fn Pyramid.weight_at(self, row: Int, column: Int) -> Int {
  if 0 <= row < @rows.size and 0 <= column < @rows[row].size {
    @rows[row][column]?.weight else 0
  } else {
    0
  }
}

// This says it without is_steady, which Pyramid.stack shares with the type's claim.
pub proof fn every_tomato_rests_on_two(pyramid: Pyramid, row: Int, column: Int) {
  claim if row >= 1 and pyramid.weight_at(row, column) > 0 {
    pyramid.weight_at(row - 1, column) > 0 and pyramid.weight_at(row - 1, column + 1) > 0
  }
}

// The way that the gap climbs after a pull: its column in each row, from the bottom up.
pub fn Pyramid.trail(self, column: Int) -> List<Int> {
  require @at(0, column) is not none
  claim terminates
  claim result.size >= 1 and result[0] == column
  claim every row in 0..result.size { @at(row, result[row]) is not none }

  // The heavier tomato takes the gap, and the left one wins a tie.
  claim every row in 1..result.size {
    gap = result[row - 1]
    result[row] == if @weight_at(row, gap) > @weight_at(row, gap - 1) { gap } else { gap - 1 }
  }

  // The avalanche stops only when there's nothing above the gap.
  claim @weight_at(result.size, result[result.size - 1] - 1) == 0
  claim @weight_at(result.size, result[result.size - 1]) == 0

  claim every row in 0..@rows.size + 1 { Pile.of(self).gap(column, row) == result.get(row) }

  var trail: List<Int> = [column]
  while @roller(trail.size - 1, trail[trail.size - 1]) is some(next) { trail.push(next) }
  prove every row in 0..trail.size { Pile.of(self).gap(column, row) == trail[row] }
  prove every row in trail.size..@rows.size + 1 { Pile.of(self).gap(column, row) is none }
  trail
}

// Whether a tomato that came to rest here would have a very ripe one to its left or right.
pub fn Pyramid.is_beside_very_ripe(self, row: Int, column: Int) -> Bool {
  @at(row, column - 1)?.ripeness == :very_ripe or @at(row, column + 1)?.ripeness == :very_ripe
}

// What fills a row's gap, as it will be once it has come to rest.
pub fn Pyramid.arrival(self, trail: [Int], row: Int) -> Tomato? {
  var tomato = try @at(row + 1, try trail.get(row + 1))
  if @is_beside_very_ripe(row, trail[row]) { tomato.ripeness = tomato.ripeness.next() }
  tomato
}

// Takes a tomato out of the bottom row, and lets those above it roll down.
pub fn Pyramid.pull(edit self, column: Int) -> Tomato {
  require @at(0, column) is not none
  spec before = old self
  spec gaps = before.trail(column)
  claim before.at(0, column) == result

  // Each tomato on the trail comes down one row, and leaves a hole at the top.
  claim every row in 1..gaps.size {
    has_rolled(before.at(row, gaps[row]), @at(row - 1, gaps[row - 1]), [
      @at(row - 1, gaps[row - 1] - 1),
      @at(row - 1, gaps[row - 1] + 1),
    ])
  }

  claim @at(gaps.size - 1, gaps[gaps.size - 1]) is none

  // Nothing else moves, ripens, appears or disappears.
  claim every row: Int {
    every other: Int {
      gaps.get(row) == other or @at(row, other) == before.at(row, other)
    }
  }

  claim @has_shape_of(before)

  // The pyramid gets lighter by just the tomato that was pulled.
  claim @weight() + result.weight == before.weight()

  // So the claims about looking ahead, which speak of piles, are true of this pyramid.
  claim Pile.of(self) == Pile.of(before).after(column)

  pulled = @at(0, column) else never
  trail = @trail(column)
  for row, gap in trail {
    // Until the gap is filled, the tomato that has left it is still counted there.
    invariant @weight() + pulled.weight
      == before.weight() + if row < trail.size { @weight_at(row, trail[row]) } else { 0 }
    invariant every below in 0..row {
      kind_of(@at(below, trail[below])) == Pile.of(before).arriving(column, below)
    }

    @rows[row][gap] = @arrival(trail, row)
  }

  // These two steps make the proof much quicker.
  prove @has_shape_of(before)
  prove every row in 0..@rows.size {
    every other in 0..@rows[row].size {
      trail.get(row) == other or @rows[row][other] == before.rows[row][other]
    }
  }

  proof pile.follows_pull(before, self, column)
  pulled
}

// Whether it's the same tomato, one step riper if a neighbor is very ripe and otherwise unchanged.
spec fn has_rolled(from: Tomato?, to: Tomato?, neighbors: [Tomato?]) -> Bool {
  tomato = from else return false
  ripens = neighbors.any(it => it?.ripeness == :very_ripe)
  to == if ripens { Tomato { ..tomato, ripeness: tomato.ripeness.next() } } else { tomato }
}

// Whether the two have the same places, whatever is in them.
pub spec fn Pyramid.has_shape_of(self, other: Pyramid) -> Bool {
  @rows.size == other.rows.size
    and every row in 0..@rows.size { @rows[row].size == other.rows[row].size }
}

spec fn Pyramid.weight(self) -> Int { @rows.sum(row => row.sum(place => place?.weight else 0)) }

// The pyramid that a pull leaves, for the claims of other files.
pub spec fn Pyramid.after(self, column: Int) -> Pyramid {
  require @at(0, column) is not none

  var pyramid = self
  _ = pyramid.pull(column)
  pyramid
}
