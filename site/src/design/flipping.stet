// Reversing each row of a design.
part of design

// The same stall, seen from behind the counter.
pub fn Design.flipped(self) -> Design {
  claim result.row_count == @row_count and result.orders == @orders

  // Each row has the same tomatoes, from right to left.
  claim every row in 0..@row_count {
    every column in 0..=row {
      result.tomatoes[tomato_count(row) + column] == @tomatoes[tomato_count(row) + row - column]
    }
  }

  var tomatoes = List<Kind>()
  for row in 0..@row_count {
    tomatoes.append(@tomatoes[tomato_count(row)..tomato_count(row + 1)].reversed())
  }

  Design { ..self, tomatoes }
}

// In the stall that's played, no tomato is lost, changed or moved to another row.
pub proof fn opens_with_each_row_reversed(design: Design) {
  spec original = design.opening()
  spec flipped = design.flipped().opening()
  claim flipped.orders == original.orders and flipped.pyramid.has_shape_of(original.pyramid)
  claim every height, row in original.pyramid.rows {
    every column, place in row {
      kind_of(flipped.pyramid.rows[height][row.size - 1 - column]) == kind_of(place)
    }
  }

  prove every height, row in original.pyramid.rows {
    every column, place in row {
      kind_of(flipped.pyramid.rows[height][row.size - 1 - column]) == kind_of(place)
    }
  } by {
    swaps_ends(design, row.size - 1, column)
  }
}

proof fn swaps_ends(design: Design, row: Int, column: Int) {
  require 0 <= column <= row < design.row_count
  claim design.flipped().tomatoes.get(tomato_count(row) + row - column)
    == design.tomatoes.get(tomato_count(row) + column)
}

// Rows count from 0 at the peak, so a tomato's row is the number of rows that are listed before it.
spec fn row_holding(index: Int) -> Int {
  range_list(1, most_rows).count(rows => tomato_count(rows) <= index)
}

// So flipping back finds the original's tile, game and score.
pub proof fn flips_back(design: Design) {
  claim design.flipped().flipped() == design

  spec back = design.flipped().flipped()
  prove every i in 0..design.tomatoes.size { back.tomatoes[i] == design.tomatoes[i] } by {
    row = row_holding(i)
    column = i - tomato_count(row)
    swaps_ends(design.flipped(), row, row - column)
    swaps_ends(design, row, column)
  }
}
