// Making a design from a stall that's played.
part of design

// Gives none if the stall breaks a limit, or its pyramid isn't full.
pub fn Design.copy_of(stall: Stall) -> Design? {
  spec rows = stall.pyramid.rows
  claim if result is some(design) {
    design.row_count == rows.size and design.orders == stall.orders
  }

  // A full pyramid of 3 to 7 rows, with 1 to 5 orders, is refused only for an order of over 40 oz.
  claim if is_full(rows) and 3 <= rows.size <= 7 and 1 <= stall.orders.size <= 5 {
    (result is none) == stall.orders.any(order => order.weight > 40)
  }

  // The design lists each tomato where it stands.
  claim if result is some(design) and is_triangle(rows) {
    every row in rows { is_listed(row, design.tomatoes) }
  }

  row_count = try RowCount.of(stall.pyramid.rows.size)
  var tomatoes = List<Kind>()
  for height, row in reverse stall.pyramid.rows {
    invariant if is_triangle(rows) { tomatoes.size == tomato_count(row_count - height) }
    invariant if is_triangle(rows) {
      every above in height..row_count { is_listed(rows[above], tomatoes) }
    }

    spec earlier = tomatoes
    for column, place in row {
      invariant tomatoes.size == earlier.size + column and earlier.is_prefix_of(tomatoes)
      invariant every left in 0..column { kind_of(row[left]) == tomatoes[earlier.size + left] }

      tomato = try place
      tomatoes.push(Kind { weight: tomato.weight, ripeness: tomato.ripeness })
    }
  }

  if tomatoes.size != tomato_count(row_count) { return none }
  Design { row_count, tomatoes, orders: try Orders.of(stall.orders) }
}

// Each row is one shorter than the one below, as in every stall that can be played.
spec fn is_triangle(rows: [Row]) -> Bool {
  every height, row in rows { row.size == rows.size - height }
}

spec fn is_full(rows: [Row]) -> Bool {
  is_triangle(rows) and every row in rows {
    every place in row { place is not none }
  }
}

spec fn is_listed(row: Row, tomatoes: [Kind]) -> Bool {
  every column, place in row {
    place is not none and kind_of(place) == tomatoes.get(tomato_count(row.size - 1) + column)
  }
}
