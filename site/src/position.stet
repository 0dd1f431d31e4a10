// The game as the claims see it, so that they can speak of every way to play on. None of this runs,
// and the claims of Stall.pull and Stall.after prove that the real game keeps to it.
import ./order { Order }
import ./pile { Pile }
import ./tomato { Kind }

// `served` counts the customers who have left, and `in_bag` the ounces in the open bag.
pub spec data Position { pile: Pile, orders: List<Order>, served: Int, in_bag: Int }

pub spec fn Position.is_finished(self) -> Bool { @served == @orders.size }

pub spec fn Position.fits(self, tomato: Kind) -> Bool {
  0 <= @served < @orders.size
    and tomato.ripeness == @orders[@served].ripeness
    and @in_bag + tomato.weight <= @orders[@served].weight
}

// Whether the two have the same orders, and the same places for tomatoes.
pub spec fn Position.has_same_setup(self, other: Position) -> Bool {
  @orders == other.orders and @pile.shape() == other.pile.shape()
}

// Gives none if that column can't be pulled.
pub spec fn Position.next(self, column: Int) -> Position? {
  if not (0 <= @served < @orders.size) { return none }
  tomato = try @pile.at(0, column)
  pile = @pile.after(column)
  if not @fits(tomato) { return Position { ..self, pile } }
  in_bag = @in_bag + tomato.weight
  if in_bag < @orders[@served].weight { return Position { ..self, pile, in_bag } }
  Position { ..self, pile, served: @served + 1, in_bag: 0 }
}

// Gives none if one of the pulls can't be made.
pub spec fn Position.after(self, columns: [Int]) -> Position? {
  claim if result is some(end) { end.has_same_setup(self) and end.served >= @served }

  if columns.is_empty() { return self }
  (try @next(columns[0])).after(columns[1..])
}

pub spec fn Position.is_finished_by(self, columns: [Int]) -> Bool {
  @after(columns) is some(end) and end.is_finished()
}

// Whether at least this many customers have left, once these pulls are made.
pub spec fn Position.serves(self, columns: [Int], customers: Int) -> Bool {
  @after(columns) is some(end) and end.served >= customers
}

pub proof fn plays_in_two_parts(position: Position, columns: [Int], count: Int) {
  require 0 <= count <= columns.size
  decreases count
  claim position.after(columns) == position.after(columns[..count])?.after(columns[count..])

  if count > 0 and position.next(columns[0]) is some(next) {
    plays_in_two_parts(next, columns[1..], count - 1)
  }
}

pub proof fn splits_every_route(position: Position, count: Size) {
  claim every route: List<Int> {
    if count <= route.size {
      position.after(route) == position.after(route[..count])?.after(route[count..])
    }
  } by {
    plays_in_two_parts(position, route, count)
  }
}
