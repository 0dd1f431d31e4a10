// A game in progress: the pyramid, the line of orders, and where each pulled tomato has gone.
import ./order { Order }
import ./pile { Pile }
import ./position { Position, plays_in_two_parts }
import ./pyramid { Pyramid }
import ./tomato { Tomato, total_weight }

pub type Bag = List<Tomato>

// What becomes of a tomato when it's pulled. One that can't go in the bag goes in the sauce pot.
pub table Fate   | is_bagged: Bool {
  fills_bag      | true
  joins_bag      | true
  wrong_ripeness | false
  too_heavy      | false
}

pub type Stall {
  pub readonly pyramid: Pyramid,
  pub readonly orders: List<Order>,
  // The bags that have been handed over, one for each of the first orders.
  pub readonly sold: List<Bag> = [],
  pub readonly bag: Bag = [],
  pub readonly sauce: List<Tomato> = [],
  // The column of each pull so far.
  pub readonly pulls: List<Int> = [],
}
  // No customer ever leaves with the wrong bag.
  claim @sold.size <= @orders.size
  claim every i in 0..@sold.size { @orders[i].is_filled_by(@sold[i]) }
  // The open bag is never spoiled or overweight, and nobody is kept waiting for a full one.
  claim if @sold.size < @orders.size {
    total_weight(@bag) < @orders[@sold.size].weight
      and every tomato in @bag { tomato.ripeness == @orders[@sold.size].ripeness }
  } else {
    @bag.is_empty()
  }
  // Every pull is counted, and its tomato is in a bag or in the pot.
  claim @pulls.size == @sold.sum(bag => bag.size) + @bag.size + @sauce.size

pub fn Stall.new(take pyramid: Pyramid, take orders: List<Order>) -> Stall {
  claim result.position() == Position { pile: Pile.of(pyramid), orders, served: 0, in_bag: 0 }
  claim result.pulls.is_empty()

  Stall { pyramid, orders }
}

pub spec fn Stall.position(self) -> Position {
  Position {
    pile: Pile.of(@pyramid),
    orders: @orders,
    served: @sold.size,
    in_bag: @bag.sum(tomato => tomato.weight),
  }
}

pub fn Stall.is_finished(self) -> Bool { @sold.size == @orders.size }

// What the open bag still lacks, or none once everyone has been served.
pub fn Stall.wanted(self) -> Order? {
  order = try @orders.get(@sold.size)
  Order { weight: order.weight - total_weight(@bag), ripeness: order.ripeness }
}

pub fn Stall.can_pull(self, column: Int) -> Bool {
  not @is_finished() and @pyramid.at(0, column) is not none
}

// Gives none if that column can't be pulled.
pub fn Stall.fate(self, column: Int) -> Fate? {
  tomato = try @pyramid.at(0, column)
  wanted = try @wanted()
  if tomato.ripeness != wanted.ripeness { return :wrong_ripeness }
  if tomato.weight > wanted.weight { return :too_heavy }
  if tomato.weight == wanted.weight { :fills_bag } else { :joins_bag }
}

// Returns false, and does nothing, if there's no tomato there or nobody left to serve.
pub fn Stall.pull(edit self, column: Int) -> Bool {
  spec before = old self
  claim result == before.can_pull(column)
  claim if result { @pulls == before.pulls + [column] } else { identical(self, before) }
  claim if result { @pyramid == before.pyramid.after(column) }
  claim @orders == before.orders
  claim before.position().next(column) == if result { some(@position()) } else { none }

  // A tomato that fits is never wasted, and one that doesn't leaves the bags alone.
  claim if result and before.pyramid.at(0, column) is some(tomato) {
    order = @orders[before.sold.size]
    weight = total_weight(before.bag) + tomato.weight
    if tomato.ripeness != order.ripeness or weight > order.weight {
      @sauce == before.sauce + [tomato] and @bag == before.bag and @sold == before.sold
    } else if weight < order.weight {
      @sauce == before.sauce and @bag == before.bag + [tomato] and @sold == before.sold
    } else {
      @sauce == before.sauce and @bag.is_empty() and @sold == before.sold + [before.bag + [tomato]]
    }
  }

  fate = @fate(column) else return false
  tomato = @pyramid.pull(column)
  @pulls.push(column)
  if fate.is_bagged { @bag.push(tomato) } else { @sauce.push(tomato) }
  if fate == :fills_bag { @sold.push(replace(edit @bag, [])) }
  true
}

// The stall as it would be after these pulls, or none if one of them can't be made.
pub fn Stall.after(self, columns: [Int]) -> Stall? {
  claim if result is some(later) {
    @position().after(columns) == later.position() and later.pulls == @pulls + columns
  } else {
    @position().after(columns) is none
  }

  var stall = self
  for column in columns {
    if not stall.pull(column) { return none }
  }

  stall
}

// Whether these further pulls can all be made, and serve everyone.
pub fn Stall.would_finish(self, columns: [Int]) -> Bool {
  claim result == @position().is_finished_by(columns)

  @after(columns)?.is_finished() == true
}

// The route begins with the pulls that were already made, and the rest of it serves everyone.
pub spec fn Stall.is_finished_by(self, route: [Int]) -> Bool {
  @pulls.is_prefix_of(route) and @position().is_finished_by(route[@pulls.size..])
}

// The later stall is this one, after the further pulls that it lists.
pub spec fn Stall.leads_to(self, later: Stall) -> Bool {
  @pulls.is_prefix_of(later.pulls)
    and @position().after(later.pulls[@pulls.size..]) == later.position()
}

// A route that passes through a later stall ends in the same place, from either.
pub proof fn passes_through(start: Stall, later: Stall, route: [Int]) {
  require start.leads_to(later), later.pulls.is_prefix_of(route)
  claim start.pulls.is_prefix_of(route)
  claim start.position().after(route[start.pulls.size..])
    == later.position().after(route[later.pulls.size..])

  rest = route[start.pulls.size..]
  made = later.pulls.size - start.pulls.size
  plays_in_two_parts(start.position(), rest, made)
}
