// Why the outlook never overestimates. A bag that's filled within n pulls is drawn from the stock
// of the lowest n rows, so it has at least as many tomatoes as the smallest that this stock allows.
part of supply

spec fn has_very_ripe(pile: Pile) -> Bool {
  any row in 0..pile.rows.size {
    any column in 0..pile.rows[row].size { pile.rows[row][column]?.ripeness == :very_ripe }
  }
}

// The ripeness that an order needs, and whether fruit can ripen on its way down.
spec data Need { ripeness: Ripeness, can_ripen: Bool }

// The ounces that a place at this height might give.
spec fn Need.ounces(self, place: Kind?, height: Int) -> Int {
  kind = place else return 0
  steps = Int(@ripeness) - Int(kind.ripeness)
  if steps == 0 or (@can_ripen and 0 <= steps <= height) { kind.weight } else { 0 }
}

spec fn Need.row_stock(self, pile: Pile, height: Int) -> List<Int> {
  if 0 <= height < pile.rows.size {
    pile.rows[height].map(place => @ounces(place, height))
  } else {
    []
  }
}

// The ounces that each place in the lowest rows might give.
spec fn Need.stock(self, pile: Pile, rows: Int) -> List<Int> {
  if rows <= 0 { [] } else { @stock(pile, rows - 1) + @row_stock(pile, rows - 1) }
}

spec fn is_drawn_from(bag: [Int], stock: [Int]) -> Bool {
  (every weight in bag { 1 <= weight <= 9 })
    and every weight in 1..=9 { bag.count_of(weight) <= stock.count_of(weight) }
}

// The fewest of these weights that add up to the total.
spec fn fewest_of(stock: [Int], total: Int) -> Int? {
  decreases stock.size

  last = stock.last() else return if total == 0 { 0 } else { none }
  without = fewest_of(stock[..stock.size - 1], total)
  if not (1 <= last <= total) { return without }
  others = fewest_of(stock[..stock.size - 1], total - last) else return without
  min(others + 1, without else (others + 1))
}

proof fn no_bag_is_smaller(bag: [Int], stock: [Int]) {
  require is_drawn_from(bag, stock)
  decreases stock.size
  claim fewest_of(stock, bag.sum()) is some(count) and count <= bag.size

  if stock.last() is some(last) {
    rest = stock[..stock.size - 1]
    if bag.find(last) is some(at) {
      no_bag_is_smaller(bag.without(at), rest)
    } else {
      no_bag_is_smaller(bag, rest)
    }
  }
}

// The lowest rows lose the tomato that's pulled, and gain at most the one that rolls into them.
proof fn pull_only_moves_stock(pile: Pile, pulled: Int, need: Need, rows: Int, weight: Int) {
  require rows >= 0, weight >= 1, need.can_ripen or not has_very_ripe(pile)
  decreases rows
  claim need.stock(pile.after(pulled), rows).count_of(weight)
      + Int(need.ounces(pile.at(0, pulled), 0) == weight)
    <= need.stock(pile, rows).count_of(weight)
      + Int(need.ounces(pile.leaving(pulled, rows), rows) == weight)

  if rows > 0 {
    pull_only_moves_stock(pile, pulled, need, rows - 1, weight)
    row_trades_one_tomato(pile, pulled, need, rows - 1, weight)
  }
}

proof fn row_trades_one_tomato(pile: Pile, pulled: Int, need: Need, row: Int, weight: Int) {
  require row >= 0, weight >= 1, need.can_ripen or not has_very_ripe(pile)
  claim need.row_stock(pile.after(pulled), row).count_of(weight)
      + Int(need.ounces(pile.leaving(pulled, row), row) == weight)
    <= need.row_stock(pile, row).count_of(weight)
      + Int(need.ounces(pile.leaving(pulled, row + 1), row + 1) == weight)

  // A tomato that suits once it has rolled suited before, when it had a row more in which to ripen.
  arrived = need.ounces(pile.arriving(pulled, row), row)
  prove arrived == 0 or arrived == need.ounces(pile.leaving(pulled, row + 1), row + 1)
}

// So all that's within n pulls' reach after a pull was within n + 1 before it.
proof fn pull_adds_no_stock(pile: Pile, pulled: Int, need: Need, rows: Int, weight: Int) {
  require rows >= 0, weight >= 1, need.can_ripen or not has_very_ripe(pile)
  claim need.stock(pile.after(pulled), rows).count_of(weight)
      + Int(need.ounces(pile.at(0, pulled), 0) == weight)
    <= need.stock(pile, rows + 1).count_of(weight)

  pull_only_moves_stock(pile, pulled, need, rows, weight)
  if pile.gap(pulled, rows) is some(gap) {
    prove need.row_stock(pile, rows)[gap] == need.ounces(pile.leaving(pulled, rows), rows)
  }
}

// The weights that these pulls add to one customer's bag.
spec fn bagged(position: Position, columns: [Int], customer: Int) -> List<Int> {
  decreases columns.size
  claim result.size <= columns.size

  if columns.is_empty() or position.served > customer { return [] }
  tomato = position.pile.at(0, columns[0]) else return []
  next = position.next(columns[0]) else return []
  rest = bagged(next, columns[1..], customer)
  if position.served == customer and position.fits(tomato) {
    [Int(tomato.weight)] + rest
  } else {
    rest
  }
}

proof fn bag_comes_from_stock(position: Position, columns: [Int], customer: Int, need: Need) {
  require position.orders.get(customer)?.ripeness == need.ripeness
  require need.can_ripen or not has_very_ripe(position.pile)
  decreases columns.size
  claim is_drawn_from(bagged(position, columns, customer), need.stock(position.pile, columns.size))

  if columns.first() is some(column) and position.next(column) is some(next) {
    bag_comes_from_stock(next, columns[1..], customer, need)
    prove every weight in 1..=9 {
      bagged(position, columns, customer).count_of(weight)
        <= need.stock(position.pile, columns.size).count_of(weight)
    } by {
      pull_adds_no_stock(position.pile, column, need, columns.size - 1, weight)
    }
  }
}

spec fn lacking(position: Position, customer: Int) -> Int {
  require 0 <= customer < position.orders.size

  position.orders[customer].weight - if customer == position.served { position.in_bag } else { 0 }
}

// The bag gets all that it lacked, by pulls that come after the earlier customers have left.
proof fn bag_takes_its_own_pulls(position: Position, columns: [Int], customer: Int) {
  spec bag = bagged(position, columns, customer)

  require 0 <= position.served <= customer < position.orders.size,
    position.serves(columns, customer + 1)
  decreases columns.size

  claim bag.sum() == lacking(position, customer)
  claim position.serves(columns[..columns.size - bag.size], customer)

  if columns.first() is some(column) and position.next(column) is some(next) {
    if next.served <= customer { bag_takes_its_own_pulls(next, columns[1..], customer) }
    begun = columns.size - bag.size
    if position.served == customer { plays_in_two_parts(position, columns, begun) }
  }
}

proof fn stock_ends_at_the_peak(pile: Pile, need: Need, rows: Int) {
  decreases max(rows, 0)
  claim need.stock(pile, rows) == need.stock(pile, min(rows, pile.rows.size))

  if rows > pile.rows.size { stock_ends_at_the_peak(pile, need, rows - 1) }
}

// No bag of these ounces that's begun after `start` pulls could be full before `pull`.
spec fn allows_every_bag(
  pull: Int?,
  pile: Pile,
  ripeness: Ripeness,
  ounces: Int,
  start: Int,
) -> Bool {
  need = Need { ripeness, can_ripen: has_very_ripe(pile) }
  every height in 0..pile.rows.size {
    if fewest_of(need.stock(pile, height + 1), ounces) is some(count) {
      pull is some(it) and it <= max(start + count, height + 1)
    }
  }
}

// Serving this many customers takes at least `pulls`, or can't be done if that's none.
spec fn takes_at_least(position: Position, customers: Int, pulls: Int?) -> Bool {
  every columns: List<Int> {
    if position.serves(columns, customers) { pulls is some(it) and it <= columns.size }
  }
}

// A bound for the customers ahead, and one for this bag, make a bound for them all.
proof fn one_more_customer(position: Position, customer: Int, start: Int, pull: Int?) {
  require 0 <= position.served <= customer < position.orders.size, lacking(position, customer) >= 1
  require takes_at_least(position, customer, start)
  require allows_every_bag(
    pull,
    position.pile,
    position.orders[customer].ripeness,
    lacking(position, customer),
    start,
  )
  claim takes_at_least(position, customer + 1, pull)

  need = Need {
    ripeness: position.orders[customer].ripeness,
    can_ripen: has_very_ripe(position.pile),
  }

  prove every columns: List<Int> {
    if position.serves(columns, customer + 1) { pull is some(it) and it <= columns.size }
  } by {
    bag = bagged(position, columns, customer)
    rows = min(columns.size, position.pile.rows.size)
    bag_takes_its_own_pulls(position, columns, customer)
    bag_comes_from_stock(position, columns, customer, need)
    stock_ends_at_the_peak(position.pile, need, columns.size)
    no_bag_is_smaller(bag, need.stock(position.pile, rows))
  }
}
