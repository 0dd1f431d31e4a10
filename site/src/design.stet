// The pyramid and the orders of a stall that a player has made.
import codec
import json { Json }
import ./order { Order }
import ./pile { Kind, kind_of }
import ./pyramid { Pyramid, Row }
import ./stall { Stall }
import ./tomato { Ripeness, Tomato }

pub const least_rows = 3
pub const most_rows = 7
pub const most_orders = 5
pub const most_ounces = 40

pub type RowCount = Int where least_rows <= it <= most_rows

pub type Orders = List<Order>
  where 1 <= it.size <= most_orders and it.all(order => order.weight <= most_ounces)

// The tomatoes are listed as they're read: from the peak down, and from left to right.
pub data Design { row_count: RowCount, tomatoes: List<Kind>, orders: Orders }
  where tomatoes.size == tomato_count(row_count)

Design is Json

// How many there are in a full pyramid.
pub fn tomato_count(rows: Int) -> Int { rows * (rows + 1) / 2 }

// Gives none if the stall breaks a limit, or its pyramid isn't full.
pub fn Design.copy_of(stall: Stall) -> Design? {
  row_count = try RowCount.of(stall.pyramid.rows.size)
  var tomatoes = List<Kind>()
  for row in reverse stall.pyramid.rows {
    for place in row {
      tomato = try place
      tomatoes.push(Kind { weight: tomato.weight, ripeness: tomato.ripeness })
    }
  }

  if tomatoes.size != tomato_count(row_count) { return none }
  Design { row_count, tomatoes, orders: try Orders.of(stall.orders) }
}

// Each tomato's id is its place in the design's list.
pub fn Design.opening(self) -> Stall {
  claim result.pulls.is_empty() and result.orders == @orders

  // The pyramid is full, and has each tomato where the design lists it.
  claim result.pyramid.rows.size == @row_count
  claim every height, row in result.pyramid.rows {
    row.size == @row_count - height and every column, place in row {
      kind_of(place) == @tomatoes.get(tomato_count(row.size - 1) + column) and place is not none
    }
  }

  rows = List.filled_by(@row_count, height => @row_of(@row_count - height))
  Stall(Pyramid.stack(rows) else panic("a full pyramid has no holes"), @orders)
}

fn Design.row_of(self, length: Int) -> Row {
  List.filled_by(length, column => {
    id = tomato_count(length - 1) + column
    some(Tomato { id, weight: @tomatoes[id].weight, ripeness: @tomatoes[id].ripeness })
  })
}

// The same stall, seen from behind the counter.
pub fn Design.flipped(self) -> Design {
  var tomatoes = List<Kind>()
  for row in 0..@row_count {
    tomatoes.append(@tomatoes[tomato_count(row)..tomato_count(row + 1)].reversed())
  }

  Design { ..self, tomatoes }
}

// Games and scores are saved under this.
pub fn Design.id(self) -> Text { "made-{codec.hex(@bytes())}" }

// Ids and links are made of these bytes, so their layout must never change.
pub fn Design.bytes(self) -> List<u8> {
  var bytes: List<u8> = [u8(@row_count), u8(@orders.size)]
  bytes.append(@tomatoes.map(tomato => pack(tomato.weight, tomato.ripeness)))
  bytes.append(@orders.map(order => pack(order.weight, order.ripeness)))
  bytes
}

// Gives none if there are too few bytes or too many, or if they break a limit.
pub fn Design.read(bytes: [u8]) -> Design? {
  row_count = try RowCount.of(Int(try bytes.get(0)))
  order_count = Int(try bytes.get(1))
  orders_start = 2 + tomato_count(row_count)
  if bytes.size != orders_start + order_count { return none }
  (fruit, line) = (bytes[2..orders_start], bytes[orders_start..])
  if not fruit.all(byte => 1 <= weight_in(byte) <= 9) { return none }
  if not line.all(byte => weight_in(byte) >= 1) { return none }
  tomatoes = fruit.map(byte => Kind { weight: weight_in(byte), ripeness: ripeness_in(byte) })
  orders = line.map(byte => Order { weight: weight_in(byte), ripeness: ripeness_in(byte) })
  Design { row_count, tomatoes, orders: try Orders.of(orders) }
}

fn pack(weight: Int, ripeness: Ripeness) -> u8 { u8(weight * 4 + Int(ripeness)) }
fn weight_in(byte: u8) -> Int { Int(byte) / 4 }
fn ripeness_in(byte: u8) -> Ripeness { Ripeness.all[Int(byte) % 4] }

pub proof fn reads_back(design: Design) { claim Design.read(design.bytes()) == design }

// So two made stalls share a game and a score just when they have the same pyramid and orders.
pub proof fn only_twins_share_an_id(one: Design, other: Design) {
  claim (one.id() == other.id()) == (one == other)
}
