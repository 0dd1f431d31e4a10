// A pyramid as the claims see it. Its tomatoes have no ids, so two pyramids that play alike make
// the same pile. None of this runs.
import ./pyramid { Pyramid }
import ./tomato { Kind, Tomato }

pub spec data Pile { rows: List<List<Kind?>> }

pub spec fn kind_of(place: Tomato?) -> Kind? {
  tomato = try place
  Kind { weight: tomato.weight, ripeness: tomato.ripeness }
}

pub spec fn Pile.of(pyramid: Pyramid) -> Pile {
  claim result.rows.size == pyramid.rows.size
  claim every row in 0..result.rows.size { result.rows[row].size == pyramid.rows[row].size }
  claim every row in 0..result.rows.size {
    every column in 0..result.rows[row].size {
      result.rows[row][column] == kind_of(pyramid.rows[row][column])
    }
  }

  Pile { rows: pyramid.rows.map(row => row.map(place => kind_of(place))) }
}

pub spec fn Pile.at(self, row: Int, column: Int) -> Kind? {
  if 0 <= row < @rows.size and 0 <= column < @rows[row].size { @rows[row][column] } else { none }
}

pub spec fn Pile.shape(self) -> List<Int> { @rows.map(row => Int(row.size)) }

// Where the gap from a pull passes through this row, or none if the avalanche stops below it.
pub spec fn Pile.gap(self, pulled: Int, row: Int) -> Int? {
  require row >= 0
  claim if result is some(column) { @at(row, column) is not none }

  column = if row == 0 { pulled } else { @heavier_above(row - 1, try @gap(pulled, row - 1)) }
  if @at(row, column) is none { none } else { column }
}

spec fn Pile.heavier_above(self, row: Int, column: Int) -> Int {
  left = @at(row + 1, column - 1)?.weight else 0
  right = @at(row + 1, column)?.weight else 0
  if left >= right { column - 1 } else { column }
}

// The tomato that a pull takes out of this row.
pub spec fn Pile.leaving(self, pulled: Int, row: Int) -> Kind? {
  require row >= 0

  @at(row, try @gap(pulled, row))
}

// The tomato that a pull brings into this row, once it has come to rest.
pub spec fn Pile.arriving(self, pulled: Int, row: Int) -> Kind? {
  require row >= 0

  gap = try @gap(pulled, row)
  kind = try @leaving(pulled, row + 1)
  ripens = @at(row, gap - 1)?.ripeness == :very_ripe or @at(row, gap + 1)?.ripeness == :very_ripe
  if ripens { Kind { ..kind, ripeness: kind.ripeness.next() } } else { kind }
}

pub spec fn Pile.row_after(self, pulled: Int, row: Int) -> List<Kind?> {
  require 0 <= row < @rows.size

  gap = @gap(pulled, row) else return @rows[row]
  @rows[row].with_item_at(gap, @arriving(pulled, row))
}

pub spec fn Pile.after(self, pulled: Int) -> Pile {
  claim result.rows.size == @rows.size and result.shape() == @shape()
  claim every row in 0..@rows.size { result.rows[row] == @row_after(pulled, row) }

  Pile { rows: range_list(0, @rows.size).map(row => @row_after(pulled, row)) }
}

// A pyramid that has changed just along the gap's way is the pile after that pull.
pub proof fn follows_pull(before: Pyramid, after: Pyramid, pulled: Int) {
  spec pile = Pile.of(before)

  require after.has_shape_of(before)
  require every row in 0..before.rows.size {
    every column in 0..before.rows[row].size {
      kind_of(after.rows[row][column])
        == if pile.gap(pulled, row) == column {
          pile.arriving(pulled, row)
        } else {
          kind_of(before.rows[row][column])
        }
    }
  }

  claim Pile.of(after) == pile.after(pulled)
}
