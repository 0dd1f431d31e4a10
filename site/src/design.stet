// The pyramid and the orders of a stall that a player has made.
import codec
import json { Json }
import ./order { Order }
import ./pile { kind_of }
import ./pyramid { Pyramid, Row, tomato_count }
import ./stall { Stall }
import ./tomato { Kind, Ripeness, Tomato }

pub const least_rows = 3
pub const most_rows = 7
pub const most_orders = 5
pub const most_ounces = 40

pub type RowCount = Int where least_rows <= it <= most_rows

pub type Orders = List<Order>
  where 1 <= it.size <= most_orders and it.all(order => order.weight <= most_ounces)

// The tomatoes are listed as they're read: from the peak down, and from left to right.
pub data Design { row_count: RowCount, tomatoes: List<Kind>, orders: Orders }
  where tomatoes.size == tomato_count(row_count)

Design is Json

// Gives none if the stall breaks a limit, or its pyramid isn't full.
pub fn Design.copy_of(stall: Stall) -> Design? {
  spec rows = stall.pyramid.rows
  claim if result is some(design) {
    design.row_count == rows.size and design.orders == stall.orders
  }

  // A full pyramid of 3 to 7 rows, with 1 to 5 orders, is refused only for an order of over 40 oz.
  claim if is_full(rows) and 3 <= rows.size <= 7 and 1 <= stall.orders.size <= 5 {
    (result is none) == stall.orders.any(order => order.weight > 40)
  }

  // The design lists each tomato where it stands.
  claim if result is some(design) and is_triangle(rows) {
    every row in rows { is_listed(row, design.tomatoes) }
  }

  row_count = try RowCount.of(stall.pyramid.rows.size)
  var tomatoes = List<Kind>()
  for height, row in reverse stall.pyramid.rows {
    invariant if is_triangle(rows) { tomatoes.size == tomato_count(row_count - height) }
    invariant if is_triangle(rows) {
      every above in height..row_count { is_listed(rows[above], tomatoes) }
    }

    spec earlier = tomatoes
    for column, place in row {
      invariant tomatoes.size == earlier.size + column and earlier.is_prefix_of(tomatoes)
      invariant every left in 0..column { kind_of(row[left]) == tomatoes[earlier.size + left] }

      tomato = try place
      tomatoes.push(Kind { weight: tomato.weight, ripeness: tomato.ripeness })
    }
  }

  if tomatoes.size != tomato_count(row_count) { return none }
  Design { row_count, tomatoes, orders: try Orders.of(stall.orders) }
}

// Each row is one shorter than the one below, as in every stall that can be played.
spec fn is_triangle(rows: [Row]) -> Bool {
  every height, row in rows { row.size == rows.size - height }
}

spec fn is_full(rows: [Row]) -> Bool {
  is_triangle(rows) and every row in rows {
    every place in row { place is not none }
  }
}

spec fn is_listed(row: Row, tomatoes: [Kind]) -> Bool {
  every column, place in row {
    place is not none and kind_of(place) == tomatoes.get(tomato_count(row.size - 1) + column)
  }
}

// Each tomato's id is its place in the design's list.
pub fn Design.opening(self) -> Stall {
  claim result.pulls.is_empty() and result.orders == @orders

  // The pyramid is full, and has each tomato where the design lists it.
  claim result.pyramid.rows.size == @row_count
  claim every height, row in result.pyramid.rows {
    row.size == @row_count - height and every column, place in row {
      kind_of(place) == @tomatoes.get(tomato_count(row.size - 1) + column) and place is not none
    }
  }

  rows = List.filled_by(@row_count, height => @row_of(@row_count - height))
  Stall(Pyramid.stack(rows) else panic("a full pyramid has no holes"), @orders)
}

fn Design.row_of(self, length: Int) -> Row {
  List.filled_by(length, column => {
    id = tomato_count(length - 1) + column
    some(Tomato { id, weight: @tomatoes[id].weight, ripeness: @tomatoes[id].ripeness })
  })
}

// The same stall, seen from behind the counter.
pub fn Design.flipped(self) -> Design {
  claim result.row_count == @row_count and result.orders == @orders

  // Each row has the same tomatoes, from right to left.
  claim every row in 0..@row_count {
    every column in 0..=row {
      result.tomatoes[tomato_count(row) + column] == @tomatoes[tomato_count(row) + row - column]
    }
  }

  var tomatoes = List<Kind>()
  for row in 0..@row_count {
    tomatoes.append(@tomatoes[tomato_count(row)..tomato_count(row + 1)].reversed())
  }

  Design { ..self, tomatoes }
}

// Games and scores are saved under this.
pub fn Design.id(self) -> Text { "made-{codec.hex(@bytes())}" }

// Ids and links are made of these bytes, so their layout must never change.
pub fn Design.bytes(self) -> List<u8> {
  var bytes: List<u8> = [u8(@row_count), u8(@orders.size)]
  bytes.append(@tomatoes.map(tomato => pack(tomato.weight, tomato.ripeness)))
  bytes.append(@orders.map(order => pack(order.weight, order.ripeness)))
  bytes
}

// Gives none if there are too few bytes or too many, or if they break a limit.
pub fn Design.read(bytes: [u8]) -> Design? {
  row_count = try RowCount.of(Int(try bytes.get(0)))
  order_count = Int(try bytes.get(1))
  orders_start = 2 + tomato_count(row_count)
  if bytes.size != orders_start + order_count { return none }
  (fruit, line) = (bytes[2..orders_start], bytes[orders_start..])
  if not fruit.all(byte => 1 <= weight_in(byte) <= 9) { return none }
  if not line.all(byte => weight_in(byte) >= 1) { return none }
  tomatoes = fruit.map(byte => Kind { weight: weight_in(byte), ripeness: ripeness_in(byte) })
  orders = line.map(byte => Order { weight: weight_in(byte), ripeness: ripeness_in(byte) })
  Design { row_count, tomatoes, orders: try Orders.of(orders) }
}

fn pack(weight: Int, ripeness: Ripeness) -> u8 { u8(weight * 4 + Int(ripeness)) }
fn weight_in(byte: u8) -> Int { Int(byte) / 4 }
fn ripeness_in(byte: u8) -> Ripeness { Ripeness.all[Int(byte) % 4] }

pub proof fn reads_back(design: Design) { claim Design.read(design.bytes()) == design }

// In the stall that's played, no tomato is lost, changed or moved to another row.
pub proof fn opens_with_each_row_reversed(design: Design) {
  spec original = design.opening()
  spec flipped = design.flipped().opening()
  claim flipped.orders == original.orders and flipped.pyramid.has_shape_of(original.pyramid)
  claim every height, row in original.pyramid.rows {
    every column, place in row {
      kind_of(flipped.pyramid.rows[height][row.size - 1 - column]) == kind_of(place)
    }
  }

  prove every height, row in original.pyramid.rows {
    every column, place in row {
      kind_of(flipped.pyramid.rows[height][row.size - 1 - column]) == kind_of(place)
    }
  } by {
    swaps_ends(design, row.size - 1, column)
  }
}

proof fn swaps_ends(design: Design, row: Int, column: Int) {
  require 0 <= column <= row < design.row_count
  claim design.flipped().tomatoes.get(tomato_count(row) + row - column)
    == design.tomatoes.get(tomato_count(row) + column)
}

// So flipping back finds the original's tile, game and score.
pub proof fn flips_back(design: Design) {
  claim design.flipped().flipped() == design

  spec back = design.flipped().flipped()
  prove every i in 0..design.tomatoes.size { back.tomatoes[i] == design.tomatoes[i] } by {
    row = [1, 3, 6, 10, 15, 21].count(start => start <= i)
    column = i - tomato_count(row)
    swaps_ends(design.flipped(), row, row - column)
    swaps_ends(design, row, column)
  }
}

// So two made stalls share a game and a score just when they have the same pyramid and orders.
pub proof fn only_twins_share_an_id(one: Design, other: Design) {
  claim (one.id() == other.id()) == (one == other)
}
