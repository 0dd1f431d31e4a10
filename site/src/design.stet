// The pyramid and the orders of a stall that a player has made.
import json { Json }
import ./order { Order }
import ./pile { kind_of }
import ./pyramid { Pyramid, Row, tomato_count }
import ./stall { Stall }
import ./tomato { Kind, Tomato }

part design/bytes, design/copying, design/flipping

pub const least_rows = 3
pub const most_rows = 7
pub const most_orders = 5
pub const most_ounces = 40

pub type RowCount = Int where least_rows <= it <= most_rows

pub type Orders = List<Order>
  where 1 <= it.size <= most_orders and it.all(order => order.weight <= most_ounces)

// The tomatoes are listed as they're read: from the peak down, and from left to right.
pub data Design { row_count: RowCount, tomatoes: List<Kind>, orders: Orders }
  where tomatoes.size == tomato_count(row_count)

Design is Json

// Each tomato's id is its place in the design's list.
pub fn Design.opening(self) -> Stall {
  claim result.pulls.is_empty() and result.orders == @orders

  // The pyramid is full, and has each tomato where the design lists it.
  claim result.pyramid.rows.size == @row_count
  claim every height, row in result.pyramid.rows {
    row.size == @row_count - height and every column, place in row {
      kind_of(place) == @tomatoes.get(tomato_count(row.size - 1) + column) and place is not none
    }
  }

  rows = List.filled_by(@row_count, height => @row_of(@row_count - height))
  Stall(Pyramid.stack(rows) else panic("a full pyramid has no holes"), @orders)
}

fn Design.row_of(self, length: Int) -> Row {
  List.filled_by(length, column => {
    id = tomato_count(length - 1) + column
    some(Tomato { id, weight: @tomatoes[id].weight, ripeness: @tomatoes[id].ripeness })
  })
}
